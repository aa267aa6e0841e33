import icons { Icon }
import ./store
import ./views/welcome { Welcome }

view Page() {
  <div class="app">
    <header class="top">
      <span class="brand"><Icon name={icons.highlighter}/>"Launch Review Sampler"</span>
    </header>
    if store.is_loading {
      <main aria-busy="true"></main>
    } else if store.study.groups.is_empty() {
      <Welcome/>
    } else {
      <main><h1>"{store.study.sample.cards.size} dealt from {store.study.size()}"</h1></main>
    }
  </div>
}

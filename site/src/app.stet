import icons { Icon }
import widgets/tooltips
import ./store
import ./views/groups_screen { GroupsScreen }
import ./views/welcome { Welcome }

view Page() {
  <div class="app">
    <header class="top">
      <span class="brand"><Icon name={icons.highlighter}/>"Launch Review Sampler"</span>
    </header>
    if store.is_loading {
      <main aria-busy="true"></main>
    } else if store.study.groups.is_empty() {
      <Welcome/>
    } else {
      <main><GroupsScreen/></main>
    }
    <tooltips.Tooltips/>
  </div>
}

// The first screen, which shows the idea and takes the first batch of reviews.
import icons { Icon }
import uploads
import widgets/toasts
import ../screens
import ../store
import ./paste_form { PasteForm }

action open_backup(file: File) {
  skip if running

  text = await Files.read_text(file) else ""
  if not store.restore_backup(text) {
    toasts.show("That file isn't a backup from this page.", kind: :error)
  }
}

pub view Welcome() {
  <main class="welcome">
    // This comes before every button that starts a study, even on a phone.
    if store.did_browser_refuse_to_read {
      <p class="alert danger unavailable" role="alert">
        "This browser wouldn't read what's saved in it. Reloading the page may help. "
        "If you have a study here, starting another may replace it."
      </p>
    }
    <section class="pitch">
      <h1>"Read sixty reviews." <br/> <em>"Hear from thousands."</em></h1>
      <p class="lead">
        "Launch week brings more reviews than anyone can read, and the loudest aren't typical. "
        "Mark up a fair sample, and see how common each complaint really is."
      </p>
      <div class="row">
        <button class="primary try" on.click={store.open_example()}>
          <Icon name={icons.gamepad_2}/>"Try an example launch"
        </button>
        <small class="muted">"A made-up game, with its sample partly read"</small>
      </div>
      <figure class="card" aria-label="A review with two highlights">
        <span class="stars">"★★★" <span class="unlit">"★★"</span></span>
        <blockquote>
          "The "
          <mark class="feature">"art"</mark>
          " is "
          <mark class="praise">"just gorgeous"</mark>
          ", but it " <mark class="feature">"crashes"</mark> " "
          <mark class="complaint">"every single time"</mark> " I open the map."
        </blockquote>
      </figure>
      <ol>
        <li><b>"Paste"</b> "The reviews are grouped by version and stars, and shuffled."</li>
        <li><b>"Highlight"</b> "Mark the feature, and the words that judge it."</li>
        <li><b>"Report"</b> "Get each share with its uncertainty, and quotes to match."</li>
      </ol>
    </section>
    <section class="card stack start">
      <h2>"Start with your reviews"</h2>
      if store.is_saved_study_damaged {
        <p class="alert danger" role="alert">
          "The study saved in this browser couldn't be read. Starting another will replace it."
        </p>
      }
      <PasteForm on.dealt={screens.show(:reading)}/>
      <small class="muted">
        "Your reviews stay in this browser, and nothing is sent anywhere. "
        <uploads.FileButton
          class="link"
          accept=".json"
          multiple={false}
          on.files={if value.first() is some(file) { open_backup(file) }}
        >
          "Open a backup"
        </uploads.FileButton>
      </small>
    </section>
  </main>
}

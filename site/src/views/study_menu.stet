// What can be done to the study as a whole: adding to it, backing it up and starting over.
import icons { Icon }
import widgets/dialog
import widgets/menus
import widgets/toasts
import ../screens
import ../store
import ./paste_form { PasteForm }

fn start_over() {
  store.erase()
  screens.show(:reading)
}

action ask_to_start_over() {
  skip if running

  detail = "This erases every review and mark from this browser. To keep them, save a backup first."
  if await dialog.confirm("Start over?", detail, accept: "Erase everything", is_destructive: true) {
    start_over()
  }
}

fn save_backup() {
  Files.download(Files.from_bytes("review-study.json", "application/json", store.backup().bytes))
}

pub view StudyMenu() {
  var is_adding = false

  fn finish_adding() {
    @is_adding = false
    toasts.show("Added batch {store.study.batch_count()}. Its cards follow any that were waiting.")
  }

  <div class="study-menu">
    <button aria-label="Add reviews" on.click={@is_adding = true}>
      <Icon name={icons.plus}/><span class="wide-only">"Add reviews"</span>
    </button>
    <menus.Menu class="ghost icon" aria-label="More">
      view label() { <Icon name={icons.ellipsis}/> }
      <menus.MenuItem on.click={save_backup()}>"Save a backup"</menus.MenuItem>
      <menus.MenuItem on.click={ask_to_start_over()}>"Start over…"</menus.MenuItem>
    </menus.Menu>
  </div>
  if @is_adding {
    <dialog.AlertDialog class="adding" aria-label="Add a batch" on.close={@is_adding = false}>
      <h2>"Add a batch of reviews"</h2>
      <p class="muted">
        "What you've read can't speak for reviews that came later, so these get groups of their own."
      </p>
      <PasteForm on.dealt={finish_adding()}>
        <button type="button" on.click={@is_adding = false}>"Cancel"</button>
      </PasteForm>
    </dialog.AlertDialog>
  }
}

pub view ExampleNotice() {
  <p class="example-notice">
    "This is an example. Lanternfall and its reviews are made up. "
    <button class="link" on.click={start_over()}>"Use my own reviews"</button>
  </p>
}

// The form that takes a batch of reviews, and says what it makes of them before they're dealt.
import browser
import icons { Icon }
import uploads
import ../rules/figures
import ../rules/groups { label_of }
import ../rules/overlap { Overlap, PasteKind, pasted_before }
import ../rules/paste { Paste, read_paste }
import ../store

const sample_sizes: List<Size> = [30, 60, 100, 200]
const bad_lines_shown = 4

const placeholder = """
  5, 1.0.0, Gorgeous art, and the music is lovely
  1, 1.0.0, Crashes every time I open the map
  3, 1.0.1, Fun puzzles but far too many ads
  """

// `children` is any other buttons for its footer.
pub view PasteForm(children: view(), on.dealt) {
  var pasted = ""
  var grouping = store.study.grouping
  var cards: Size = 60
  var file_problem = ""

  // The reader's answer is for one paste alone, so whatever changes the text has to clear it.
  var kind: PasteKind? = none

  live paste = read_paste(@pasted)
  live earlier = pasted_before(store.study.groups)
  live overlap = Overlap(@paste.reviews, @earlier)
  live to_add = @overlap.reviews_to_add(@kind)
  live reviews = @to_add else []
  live group_count = Set.of(@reviews.map(review => label_of(review, @grouping, 1))).size

  // Another tab may deal these very reviews, and they'd no longer be new.
  task ask_again {
    restart on store.study.size()

    @kind = none
  }

  action open_files(files: List<File>) {
    restart if running

    file = files.first() else return
    @kind = none
    if files.size > 1 {
      @file_problem =
        "Open one file at a time. Once it's dealt, the next can go in with Add reviews."
    } else if await text_of(file) is some(text) {
      (@pasted, @kind, @file_problem) = (text, none, "")
    } else {
      @file_problem = "That file couldn't be read. Save it as “CSV UTF-8”, and try again."
    }
  }

  fn submit() {
    if @reviews.is_empty() { return }
    store.add_batch(@reviews, @grouping, @cards)
    (@pasted, @kind) = ("", none)
    on.dealt()
  }

  <form class="stack" on.submit={submit()}>
    <uploads.DropZone on.files={open_files(value)}>
      <label>
        "Reviews"
        <textarea
          value={edit @pasted}
          on.input={@kind = none}
          placeholder={placeholder}
          spellcheck="false"
          wrap="off"
        ></textarea>
      </label>
    </uploads.DropZone>
    <div class="source">
      <small class="muted">
        "One to a line, as stars, version and text. Or paste spreadsheet columns with their headings."
      </small>
      <uploads.FileButton
        class="small"
        accept=".csv,.tsv,.txt"
        multiple={false}
        on.files={open_files(value)}
      >
        <Icon name={icons.file_up}/>"Open a CSV"
      </uploads.FileButton>
    </div>
    if not @file_problem.is_empty() { <p class="alert danger" role="alert">{@file_problem}</p> }
    if @paste.needs_headings {
      <p class="alert danger" role="alert">
        "These columns can't be told apart, so nothing can be dealt. "
        "Make the first row their headings, with “Stars”, “Version” and “Review” over those three."
      </p>
    }
    if not @paste.has_version_column {
      <p class="alert warning">
        "No version column was found, so these reviews will have no version. "
        "To fix that, head the column “Version”."
      </p>
    }
    <LeftOut paste={@paste}/>
    if @overlap.match_count() > 0 { <WhichKind overlap={@overlap} kind={edit @kind}/> }
    <div class="choices">
      <label>
        "Group by"
        <select value={edit @grouping} disabled={not store.study.groups.is_empty()}>
          <option value="version_and_stars">"Version and stars"</option>
          <option value="stars_only">"Stars only"</option>
        </select>
      </label>
      <label>
        "Sample"
        <select value={edit @cards}>
          for size in sample_sizes { <option value="{size}">"{size} reviews"</option> }
        </select>
      </label>
    </div>
    if @group_count > @cards {
      <p class="alert warning">
        "There are more groups than reviews in the sample, so the smallest groups will stay unknown until you deal more."
      </p>
    }
    <footer>
      <p class="summary" role="status">
        if not @reviews.is_empty() {
          "{figures.reviews(@reviews.size)} in {@group_count.with_noun("group", "groups")}"
        } else if @to_add is none {
          "Choose an answer above"
        } else if not @pasted.is_blank() {
          "No reviews to deal"
        }
      </p>
      children()
      <button class="primary" disabled={@reviews.is_empty()}>
        <Icon name={icons.shuffle}/>"Shuffle and deal"
      </button>
    </footer>
  </form>
}

view WhichKind(overlap: Overlap, edit kind: PasteKind?) {
  <fieldset class="which-kind">
    <legend>
      {overlap.match_count()
        .with_noun("review matches an earlier one", "reviews match earlier ones")}
      ". Which kind of paste is this?"
    </legend>
    for choice in PasteKind.all {
      <label>
        <input
          type="radio"
          name="kind"
          value={choice.name}
          checked={@kind == choice}
          on.change={@kind = choice}
        />
        "{choice.text} (adds {figures.reviews(overlap.added_by(choice).size)})"
      </label>
    }
  </fieldset>
}

view LeftOut(paste: Paste) {
  if paste.wordless > 0 or not paste.bad_lines.is_empty() {
    <div class="alert warning left-out">
      <div>
        <strong>"These will be left out"</strong>
        <ul>
          if paste.wordless > 0 {
            <li>"{paste.wordless.with_noun("rating", "ratings")} with no text"</li>
          }
          for line in paste.bad_lines[..min(bad_lines_shown, paste.bad_lines.size)] {
            <li>"Line {line.number} {line.problem.text}"</li>
          }
          more = paste.bad_lines.size - bad_lines_shown
          if more > 0 {
            <li>"{more.with_noun("more line", "more lines")} that can't be read"</li>
          }
        </ul>
      </div>
    </div>
  }
}

// Google Play's exports are in UTF-16, which they mark with their first two bytes.
fn text_of(file: File) -> Text? {
  bytes = try await Files.read_bytes(file)
  if bytes.starts_with([0xff, 0xfe]) { return TextDecoder("utf-16le").decode(bytes) }
  await Files.read_text(file)
}

// Finds reviews to quote. What's marked here is kept out of the sample.
import fields
import icons { Icon }
import extra/data_table { column }
import widgets/dialog
import ../drafts
import ../keys
import ../rules/groups { Group, Stars }
import ../rules/names { in_order, version_name }
import ../rules/sample { Place }
import ../rules/search_matches { split_at_matches }
import ../store
import ./marker { Marker, next_step, run_shortcut }
import ./tags { Rating, ThemeTag }

data Row { place: Place, text: Text, stars: Stars, version: Text }
Row is fields.Fields

const columns = [
  column("text", "Review", sortable: false, cell_class: "wrap"),
  column("stars", "Stars", filter: true, width: 100, searchable: false),
  column("version", "Version", filter: true, width: 110, searchable: false),
]

// A group is listed by its text, since its deck's order would give away the next cards.
fn rows_of(groups: [Group]) -> List<Row> {
  var rows = List<Row>()
  for group in in_order(groups) {
    deck = groups[group].deck
    depths = List.filled_by(deck.size, at => Size(at))
    for depth in depths.sorted_by(at => (deck[at].text[..], deck[at].version[..])) {
      review = deck[depth]
      version = version_name(review.version)
      rows.push(Row {
        place: Place { group, depth },
        text: review.text,
        stars: review.stars,
        version,
      })
    }
  }

  rows
}

fn is_quoted(place: Place) -> Bool { not store.study.marks_from(:searched(place)).is_empty() }

pub view SearchScreen() {
  var opened: Place? = none
  var only_quoted = false

  live all_rows = rows_of(store.study.groups)
  live rows = if @only_quoted { @all_rows.filter(row => is_quoted(row.place)) } else { @all_rows }
  live table = data_table.table(@rows, row => "{row.place.group}-{row.place.depth}", columns)

  <div class="screen">
    <hgroup>
      <h1>"Search for quotes"</h1>
      <p>
        "A search only finds what you went looking for. So what you mark here can be quoted, but never counts toward an estimate."
      </p>
    </hgroup>
    <section class="card stack">
      <div class="row">
        <data_table.Search table={@table} label="Search the reviews" class="words"/>
        <data_table.Filter table={@table} field="stars"/>
        <data_table.Filter table={@table} field="version"/>
        <label class="end">
          <input type="checkbox" role="switch" checked={edit @only_quoted}/>"Only those I've quoted"
        </label>
      </div>
      <data_table.Table table={@table} label="Reviews" empty="You haven't quoted any yet.">
        view cell(row, field) {
          match field {
            "text" => <Result
              row={row}
              words={@table.shown_query.search_words()}
              on.open={@opened = row.place}
            />
            "stars" => <Rating stars={row.stars}/>
            else => "{row.version}"
          }
        }
      </data_table.Table>
      <data_table.Footer table={@table}/>
    </section>
    if @opened is some(place) { <QuoteDialog place={place} on.close={@opened = none}/> }
  </div>
}

view Result(row: Row, words: [Text], on.open) {
  <button class="plain row-link result" dir="auto" on.click={on.open()}>
    for at, (text, is_match) in split_at_matches(row.text, words) key at {
      if is_match { <mark>{text}</mark> } else { "{text}" }
    }
  </button>
  if is_quoted(row.place) {
    <div class="quoted">
      for at, mark in store.study.marks_from(:searched(row.place)) key at {
        <ThemeTag theme={mark.theme}/>
      }
    </div>
  }
}

view QuoteDialog(place: Place, on.close) {
  live is_half_marked = drafts.of(:searched(place)).is_begun()

  <dialog.Dialog
    class="quote-dialog"
    aria-label="Mark a quote"
    on.keydown={
      if keys.action_of(event, keys.marking) is some(:marking(it)) {
        run_shortcut(:searched(place), it)
      }
    }
    on.close={on.close()}
  >
    <p class="alert"><Icon name={icons.search}/>"Found by searching, so it's for quotes only."</p>
    <Marker source={:searched(place)}/>
    <footer>
      if @is_half_marked {
        <small class="muted">{next_step(:searched(place))}</small>
      }
      <button class="primary" disabled={@is_half_marked} on.click={on.close()}>"Done"</button>
    </footer>
  </dialog.Dialog>
}

// The report as it will be exported.
import icons { Icon }
import widgets/toasts
import ../rules/comparison { Comparison, caution, no_rows }
import ../rules/markdown { markdown }
import ../rules/marks { Verdict }
import ../rules/report { Report, report_of }
import ../rules/sides { Side }
import ../rules/spreadsheets { comparison_sheet, quotes_sheet }
import ../store
import ./change_table { ChangeTable }
import ./quote_list { QuoteList }
import ./range_bars { RangeBar, axis_end }

const quote_counts: List<Size> = [1, 2, 3, 5, 10]

var quotes_each: Size = 2
var with_searched = true

action copy_text(text: Text) {
  skip if running

  if await Clipboard.write(text) {
    toasts.show("Copied the report.", kind: :success)
  } else {
    toasts.show("This browser wouldn't copy it. Download it instead.", kind: :error)
  }
}

pub view ReportScreen() {
  live report = report_of(store.study, @quotes_each, @with_searched)

  <div class="report-screen">
    <Paper report={@report}/>
    <aside class="card stack">
      <h2>"Export"</h2>
      <label>
        "Quotes from the sample"
        <select value={edit @quotes_each}>
          for count in quote_counts { <option value="{count}">"Up to {count} for each"</option> }
        </select>
      </label>
      <label>
        <input type="checkbox" role="switch" checked={edit @with_searched}/>
        "Add quotes found by search"
      </label>
      <small class="muted">
        "The sample's quotes are picked for you, from the groups where each opinion is most numerous. So they're typical, and not just the most striking."
      </small>
      <button class="primary" on.click={copy_text(markdown(@report))}>
        <Icon name={icons.clipboard}/>"Copy as Markdown"
      </button>
      <button on.click={download("review-report.md", "text/markdown", markdown(@report))}>
        <Icon name={icons.file_text}/>"Download Markdown"
      </button>
      <button on.click={download("review-quotes.csv", "text/csv", quotes_sheet(@report))}>
        <Icon name={icons.sheet}/>"Download CSV"
      </button>
      if @report.comparison is some(compared) {
        <button
          on.click={download("review-comparison.csv", "text/csv", comparison_sheet(compared))}
        >
          <Icon name={icons.git_compare}/>"Download comparison CSV"
        </button>
      }
      <button on.click={Window.print()}><Icon name={icons.printer}/>"Print"</button>
    </aside>
  </div>
}

fn download(name: Str, content_type: Str, text: Str) {
  Files.download(Files.from_bytes(name, content_type, text.bytes))
}

view Paper(report: Report) {
  live end = axis_end(report.entries.filter_map(entry => entry.estimate))

  <article class="card paper">
    <h1>"What players are saying"</h1>
    <p class="muted">{report.method()}</p>
    if report.caveat() is some(caveat) { <p class="caveat">{caveat}</p> }
    if report.entries.is_empty() {
      <p class="empty">"Estimates and quotes will appear here once you've marked some reviews."</p>
    }
    if report.comparison is some(compared) { <BeforeAndAfter compared={compared}/> }
    for verdict in Verdict.all {
      entries = report.entries_of(verdict)
      if not entries.is_empty() { <h2 class={verdict.name}>{verdict.plural}</h2> }
      for entry in entries {
        <section class="entry">
          <div class="figures {verdict.name}">
            <h3>{entry.theme.topic}</h3>
            if entry.estimate is some(estimate) { <RangeBar estimate={estimate} axis_end={@end}/> }
            <p class="muted">{entry.summary()}</p>
          </div>
          <QuoteList quotes={entry.quotes}/>
        </section>
      }
    }
  </article>
}

view BeforeAndAfter(compared: Comparison) {
  <section class="comparison">
    <h2>"Before and after"</h2>
    <p class="muted">{caution}</p>
    for side in Side.all { <p>{compared.describe(side)}</p> }
    if compared.caveat() is some(caveat) { <p class="caveat">{caveat}</p> }
    if compared.rows.is_empty() { <p class="muted">{no_rows}</p> }
    for verdict in Verdict.all {
      if compared.rows_of(verdict).is_empty() { continue }
      <div class={verdict.name}>
        <h3>"Changes in {verdict.plural.lower_ascii()}"</h3>
        <ChangeTable compared={compared} verdict={verdict}>
          view topic(theme) { <b>{theme.topic}</b> }
        </ChangeTable>
      </div>
    }
  </section>
}

// Each theme's share of all the reviews, and a closer look at one of them.
import fields
import icons { Icon }
import extra/data_table { column }
import ../example/launch { true_counts }
import ../rules/coverage { describe_unknown, unknown_groups }
import ../rules/estimate { Estimate }
import ../rules/figures
import ../rules/marks { Theme, Verdict }
import ../screens
import ../store
import ./range_bars { Legend, RangeBar, axis_end }
import ./share { Share }
import ./theme_detail { ThemeDetail }

data Row { topic: Text, overall: Estimate }
Row is fields.Fields

pub view EstimatesScreen() {
  var chosen: Theme? = none
  var shows_truth = false

  live truth = if @shows_truth and store.is_example {
    true_counts(store.study)
  } else {
    Map<Theme, Int>()
  }

  live unknown = unknown_groups(store.study)
  live open = store.findings.first_where(it => it.theme == @chosen)
    else store.findings.first_where(it => it.theme.verdict == :complaint)
    else store.findings.first()

  fn choose(theme: Theme) {
    @chosen = theme
    Window.scroll_into_view("detail-title")
  }

  <div class="screen">
    <header>
      <hgroup>
        <h1>"What's in {figures.reviews(store.study.size())}"</h1>
        <p>
          "From the {store.study.sample.read_count.with_commas()} that you've read, with each group weighted by its size."
        </p>
      </hgroup>
      if store.is_example {
        <label>
          <input type="checkbox" role="switch" checked={edit @shows_truth}/>"Reveal the true shares"
        </label>
      }
    </header>
    if not @unknown.is_empty() {
      <div class="unknown-notice">
        <p>
          <b>{describe_unknown(@unknown, store.study.size())}</b>
          " Whatever they would add to a share is unknown (+ ?), and each range allows for it."
        </p>
        <button class="small" on.click={read_unknown(@unknown.count(it => it.dealt == 0))}>
          "Keep reading"
        </button>
      </div>
    }
    if @open is some(finding) {
      <div class="panels">
        <div class="screen">
          for verdict in Verdict.all {
            <Ranking
              verdict={verdict}
              open={finding.theme}
              truth={@truth}
              on.choose={choose(value)}
            />
          }
          <Legend has_unknown={not @unknown.is_empty()} has_truth={@truth.size > 0}/>
        </div>
        <ThemeDetail
          key={finding.theme}
          finding={finding}
          on.renamed={@chosen = Theme { ..finding.theme, topic: value }}
        />
      </div>
    } else {
      <div class="card empty">
        <Icon name={icons.highlighter}/>
        <h2>"Nothing to estimate yet"</h2>
        <p>
          "Mark some praise or a complaint in the sample. It counts once you finish that review."
        </p>
      </div>
    }
  </div>
}

// A deal always begins with the groups that have no card, so this gives one to each of them.
fn read_unknown(without_a_card: Size) {
  store.deal(without_a_card)
  screens.show(:reading)
}

view Ranking(verdict: Verdict, open: Theme, truth: Map<Theme, Int>, on.choose: Theme) {
  live rows = store.findings
    .filter(it => it.theme.verdict == verdict)
    .map(it => Row { topic: it.theme.topic, overall: it.overall })

  // Complaints and praise share one axis, so that they can be compared by eye.
  live end = axis_end(store.findings.map(it => it.overall))
  live columns = [
    column("topic", "Topic", width: 130),
    column("overall.likely", "Share", width: 84, cell_class: "card-top"),
    column("chart", "0 to {@end}% of all reviews", cell_class: "chart", has_data: false),
    column("overall.high", "Range", width: 90),
    column("overall.hits", "Seen in", width: 85, cell_class: "wide-only"),
  ]
  live table = data_table.table(@rows, row => row.topic, @columns, is_paged: false)

  <section class="card ranking {verdict.name}">
    <h2>{verdict.plural}</h2>
    <data_table.Table table={@table} label={verdict.plural} empty="None in the sample so far.">
      view cell(row, field) {
        theme = Theme { topic: row.topic, verdict }
        match field {
          "topic" => <button
            class="plain row-link"
            aria-current={if theme == open { "true" }}
            on.click={on.choose(theme)}
          >
            {row.topic}
          </button>
          "overall.likely" => <Share estimate={row.overall}/>
          "chart" => <RangeBar estimate={row.overall} axis_end={@end} truth={truth.get(theme)}/>
          "overall.high" => "{figures.range(row.overall)}"
          else => "{row.overall.hits} of {row.overall.read}"
        }
      }
    </data_table.Table>
  </section>
}

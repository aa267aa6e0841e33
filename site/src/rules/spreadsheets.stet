// A report's quotes, and its comparison, each as a CSV.
import ./change { Change }
import ./comparison { Comparison, Lineup, Row }
import ./estimate { Estimate }
import ./figures
import ./report { Entry, Report }
import ./safe_text { sheet_of }

const quote_headings: List<Text> = [
  "Verdict",
  "Topic",
  "Share",
  "95% range",
  "Reviews in unknown groups",
  "Source",
  "Stars",
  "Version",
  "Quote",
]

// There's a row for each quote, with its theme's figures beside it.
pub fn quotes_sheet(report: Report) -> Text {
  sheet_of(quote_headings, ["Version"], rows_of(report))
}

fn rows_of(report: Report) -> List<List<Text>> {
  claim every row in result {
    any entry in report.entries { has_figures_of(row, entry) }
  }

  claim every entry in report.entries {
    entry.quotes.is_empty() or any row in result { has_figures_of(row, entry) }
  }

  entries = report.entries_of(:complaint) + report.entries_of(:praise)
  var rows = List<List<Text>>()
  for entry in entries {
    more = rows_for(entry)
    prove entry.quotes.is_empty() or has_figures_of(more[0], entry)
    rows += more
  }

  rows
}

fn rows_for(entry: Entry) -> List<List<Text>> {
  claim result.size == entry.quotes.size and every row in result { has_figures_of(row, entry) }

  entry.quotes.map(quote => {
    about_quote: List<Text> = [quote.origin.label, "{quote.stars}", quote.version, quote.text()]
    theme_cells(entry) + about_quote
  })
}

fn theme_cells(entry: Entry) -> List<Text> {
  (verdict, topic) = (entry.theme.verdict.label, entry.theme.topic)
  it = entry.estimate else return [verdict, topic, "no estimate", "", ""]
  [verdict, topic, figures.share(it), figures.range(it), "{it.unknown}"]
}

spec fn has_figures_of(row: [Text], entry: Entry) -> Bool {
  opaque
  row.size == quote_headings.size
    and row[0] == entry.theme.verdict.label
    and row[1] == entry.theme.topic
    and match entry.estimate {
      some(it) =>
        row[2] == figures.share(it) and row[3] == figures.range(it) and row[4] == "{it.unknown}"
      none => row[2] == "no estimate" and row[3] == "" and row[4] == ""
    }
}

const comparison_headings: List<Text> = [
  "Verdict",
  "Topic",
  "Before versions",
  "Before share",
  "Before 95% range",
  "Before reviews in unknown groups",
  "After versions",
  "After share",
  "After 95% range",
  "After reviews in unknown groups",
  "Change in points",
  "Change 95% range",
  "Result",
]

pub fn comparison_sheet(compared: Comparison) -> Text {
  rows = compared.rows.map(row => {
    theme: List<Text> = [row.theme.verdict.label, row.theme.topic]
    sides = side_cells(compared.before, row.before) + side_cells(compared.after, row.after)
    theme + sides + change_cells(row)
  })

  sheet_of(comparison_headings, ["Before versions", "After versions"], rows)
}

fn side_cells(lineup: Lineup, estimate: Estimate?) -> List<Text> {
  it = estimate else return [lineup.name(), "Unknown", "", "{lineup.unknown_size()}"]
  [lineup.name(), figures.share_with_unknown(it), figures.range(it), "{lineup.unknown_size()}"]
}

fn change_cells(row: Row) -> List<Text> {
  it = row.change else return ["", "", row.outcome().label]
  [points_cell(it), figures.change_range(it), row.outcome().label]
}

// A spreadsheet only takes a negative number as one if it has a hyphen. Anything else keeps its
// minus sign, since there a hyphen would start a formula.
fn points_cell(it: Change) -> Text {
  nearest = figures.nearest_point(it.likely, it.whole)
  if nearest < 0 and not it.has_unknown() { "{nearest}" } else { figures.change_in_points(it) }
}

// A comparison as a section of the report's Markdown, and as a CSV of its own.
import ./comparison { Comparison, Lineup, Row, caution }
import ./estimate { Estimate }
import ./exports { escaped, paragraph, sheet_of }
import ./figures
import ./sides { Side }

pub fn comparison_section(compared: Comparison) -> Text {
  claim every row in compared.rows { result.contains(table_line(row)) }

  var text = opening(compared)
  for row in compared.rows { text += table_line(row) }

  text
}

fn opening(compared: Comparison) -> Text {
  var text = "\n## Before and after\n{paragraph(caution)}"
  for side in Side.all { text += paragraph(compared.describe(side)) }
  if compared.caveat() is some(caveat) { text += paragraph(caveat) }
  if compared.rows.is_empty() { return text + paragraph(comparison.no_rows) }

  text
    + "\n| Verdict | Topic | Before | After | Change in points | 95% range | Result |\n"
    + "| --- | --- | --- | --- | --- | --- | --- |\n"
}

fn table_line(row: Row) -> Text {
  topic = escaped(row.theme.topic).replace("|", "\\|")
  shares = "{share_and_range(row.before)} | {share_and_range(row.after)}"
  "| {row.theme.verdict.label} | {topic} | {shares} | {change_cells(row).join(" | ")} |\n"
}

fn share_and_range(estimate: Estimate?) -> Text {
  it = estimate else return "Unknown"
  "{share(it)} ({figures.range(it)})"
}

fn share(it: Estimate) -> Text {
  "{figures.share(it)}{if it.unknown > 0 { " + ?" } else { "" }}"
}

fn change_cells(row: Row) -> List<Text> {
  it = row.change else return ["", "", row.outcome().label]
  [figures.change_in_points(it), figures.change_range(it), row.outcome().label]
}

const headings: List<Text> = [
  "Verdict",
  "Topic",
  "Before versions",
  "Before share",
  "Before 95% range",
  "Before reviews in unknown groups",
  "After versions",
  "After share",
  "After 95% range",
  "After reviews in unknown groups",
  "Change in points",
  "Change 95% range",
  "Result",
]

pub fn comparison_sheet(compared: Comparison) -> Text {
  rows = compared.rows.map(row => {
    theme: List<Text> = [row.theme.verdict.label, row.theme.topic]
    var change = change_cells(row)
    change[0] = as_number(change[0])
    theme + side_cells(compared.before, row.before) + side_cells(compared.after, row.after) + change
  })

  sheet_of(headings, ["Before versions", "After versions"], rows)
}

// A spreadsheet only takes a negative number as one if it has a hyphen. Anything else keeps its
// minus sign, since there a hyphen would start a formula.
fn as_number(change: Str) -> Text {
  digits = change.strip_prefix("−") else return change
  if digits.parse_digits(10) is none { change } else { "-{digits}" }
}

fn side_cells(lineup: Lineup, estimate: Estimate?) -> List<Text> {
  it = estimate else return [lineup.name(), "Unknown", "", "{lineup.unknown_size()}"]
  [lineup.name(), share(it), figures.range(it), "{lineup.unknown_size()}"]
}

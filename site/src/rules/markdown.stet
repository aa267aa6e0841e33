// A report as Markdown, for a message or a document.
import ./comparison { Comparison, Row, caution, no_rows }
import ./estimate { Estimate }
import ./figures
import ./marks { Verdict }
import ./names { version_name }
import ./report { Entry, Report }
import ./safe_text { escaped, paragraph, table_cell }
import ./sides { Side }

pub fn markdown(report: Report) -> Text {
  claim every entry in report.entries { has_figures_under_heading(result, entry) }
  claim if report.caveat() is some(caveat) { result.contains(paragraph(caveat)) }
  claim if report.comparison is some(it) { result.contains(comparison_section(it)) }

  compared = report.comparison.map(it => comparison_section(it)) else ""
  preamble(report) + compared + section(report, :complaint) + section(report, :praise)
}

fn preamble(report: Report) -> Text {
  claim if report.caveat() is some(caveat) { result.contains(paragraph(caveat)) }

  opening = "# What players are saying\n\n{report.method()}\n"
  caveat = report.caveat() else return opening
  opening + paragraph(caveat)
}

spec fn has_figures_under_heading(text: Str, entry: Entry) -> Bool {
  text.contains("\n### {escaped(entry.theme.topic)}\n\n{entry.summary()}\n")
}

fn section(report: Report, verdict: Verdict) -> Text {
  claim every entry in report.entries_of(verdict) { has_figures_under_heading(result, entry) }

  entries = report.entries_of(verdict)
  if entries.is_empty() { return "" }

  var text = "\n## {verdict.plural}\n"
  for entry in entries { text += subsection(entry) }

  text
}

fn subsection(entry: Entry) -> Text {
  claim has_figures_under_heading(result, entry)

  quotes = entry.quotes.map(quote => {
    source = "{quote.stars}★, {escaped(version_name(quote.version))}, {quote.origin.label}"
    "\n> “{escaped(quote.text())}” ({source})\n"
  })

  "\n### {escaped(entry.theme.topic)}\n\n{entry.summary()}\n" + quotes.join("")
}

fn comparison_section(compared: Comparison) -> Text {
  claim every row in compared.rows { result.contains(table_line(row)) }

  var text = comparison_opening(compared)
  for row in compared.rows { text += table_line(row) }

  text
}

fn comparison_opening(compared: Comparison) -> Text {
  var text = "\n## Before and after\n{paragraph(caution)}"
  for side in Side.all { text += paragraph(compared.describe(side)) }
  if compared.caveat() is some(caveat) { text += paragraph(caveat) }
  if compared.rows.is_empty() { return text + paragraph(no_rows) }

  text
    + "\n| Verdict | Topic | Before | After | Change in points | 95% range | Result |\n"
    + "| --- | --- | --- | --- | --- | --- | --- |\n"
}

fn table_line(row: Row) -> Text {
  cells: List<Text> = [
    row.theme.verdict.label,
    table_cell(row.theme.topic),
    share_and_range(row.before),
    share_and_range(row.after),
    row.change.map(it => figures.change_in_points(it)) else "",
    row.change.map(it => figures.change_range(it)) else "",
    row.outcome().label,
  ]

  "| {cells.join(" | ")} |\n"
}

fn share_and_range(estimate: Estimate?) -> Text {
  it = estimate else return "Unknown"
  "{figures.share_with_unknown(it)} ({figures.range(it)})"
}

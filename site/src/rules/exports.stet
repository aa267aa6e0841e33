// A report as Markdown, for a message or a document, and as CSV, for a spreadsheet.
import csv
import unicode
import ./comparison_exports { comparison_section }
import ./figures
import ./marks { Verdict }
import ./names { version_name }
import ./report { Entry, Report }

pub fn markdown(report: Report) -> Text {
  claim every entry in report.entries { has_figures_under_heading(result, entry) }
  claim if report.caveat() is some(caveat) { result.contains(paragraph(caveat)) }
  claim if report.comparison is some(it) { result.contains(comparison_section(it)) }

  compared = report.comparison.map(it => comparison_section(it)) else ""
  preamble(report) + compared + section(report, :complaint) + section(report, :praise)
}

fn preamble(report: Report) -> Text {
  claim if report.caveat() is some(caveat) { result.contains(paragraph(caveat)) }

  opening = "# What players are saying\n\n{report.method()}\n"
  caveat = report.caveat() else return opening
  opening + paragraph(caveat)
}

pub fn paragraph(text: Str) -> Text { "\n{escaped(text)}\n" }

spec fn has_figures_under_heading(text: Str, entry: Entry) -> Bool {
  text.contains("\n### {escaped(entry.theme.topic)}\n\n{entry.summary()}\n")
}

fn section(report: Report, verdict: Verdict) -> Text {
  claim every entry in report.entries_of(verdict) { has_figures_under_heading(result, entry) }

  entries = report.entries_of(verdict)
  if entries.is_empty() { return "" }

  var text = "\n## {verdict.plural}\n"
  for entry in entries { text += subsection(entry) }

  text
}

fn subsection(entry: Entry) -> Text {
  claim has_figures_under_heading(result, entry)

  quotes = entry.quotes.map(quote => {
    source = "{quote.stars}★, {escaped(version_name(quote.version))}, {quote.origin.label}"
    "\n> “{escaped(quote.text())}” ({source})\n"
  })

  "\n### {escaped(entry.theme.topic)}\n\n{entry.summary()}\n" + quotes.join("")
}

// Strangers write the reviews, so their text mustn't be able to start a heading, a link or a tag.
pub fn escaped(text: Str) -> Text {
  var line = unicode.words(text).join(" ")
  for special in ["\\", "`", "*", "_", "~", "[", "]", "<", "&", "#"] {
    line = line.replace(special, "\\{special}")
  }

  line
}

const headings: List<Text> = [
  "Verdict",
  "Topic",
  "Share",
  "95% range",
  "Reviews in unknown groups",
  "Source",
  "Stars",
  "Version",
  "Quote",
]

// There's a row for each quote, with its theme's figures beside it.
pub fn spreadsheet(report: Report) -> Text { sheet_of(headings, ["Version"], rows_of(report)) }

// `versions` names the columns that have versions, which a spreadsheet mustn't take for numbers.
pub fn sheet_of(names: [Text], versions: [Str], rows: [List<Text>]) -> Text {
  var sheet = csv.Writer.for_people(',', names.map(name => if versions.has(name) {
    csv.ColumnFormat.codes
  } else {
    :general
  }))

  sheet.write_row(names)
  for row in rows { sheet.write_row(row) }

  // Excel needs this mark to read the file as UTF-8.
  "\u{feff}{sheet.take_text()}"
}

fn rows_of(report: Report) -> List<List<Text>> {
  claim every row in result {
    any entry in report.entries { has_figures_of(row, entry) }
  }

  claim every entry in report.entries {
    entry.quotes.is_empty() or any row in result { has_figures_of(row, entry) }
  }

  entries = report.entries_of(:complaint) + report.entries_of(:praise)
  var rows = List<List<Text>>()
  for entry in entries {
    more = rows_for(entry)
    prove entry.quotes.is_empty() or has_figures_of(more[0], entry)
    rows += more
  }

  rows
}

fn rows_for(entry: Entry) -> List<List<Text>> {
  claim result.size == entry.quotes.size and every row in result { has_figures_of(row, entry) }

  entry.quotes.map(quote => {
    about_quote: List<Text> = [quote.origin.label, "{quote.stars}", quote.version, quote.text()]
    theme_cells(entry) + about_quote
  })
}

fn theme_cells(entry: Entry) -> List<Text> {
  (verdict, topic) = (entry.theme.verdict.label, entry.theme.topic)
  it = entry.estimate else return [verdict, topic, "no estimate", "", ""]
  [verdict, topic, figures.share(it), figures.range(it), "{it.unknown}"]
}

spec fn has_figures_of(row: [Text], entry: Entry) -> Bool {
  opaque
  row.size == headings.size
    and row[0] == entry.theme.verdict.label
    and row[1] == entry.theme.topic
    and match entry.estimate {
      some(it) =>
        row[2] == figures.share(it) and row[3] == figures.range(it) and row[4] == "{it.unknown}"
      none => row[2] == "no estimate" and row[3] == "" and row[4] == ""
    }
}

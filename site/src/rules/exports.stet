// A report as Markdown, for a message or a document, and as CSV, for a spreadsheet.
import csv
import unicode
import ./figures
import ./marks { Verdict }
import ./names { version_name }
import ./report { Entry, Report }

pub fn markdown(report: Report) -> Text {
  var blocks: List<Text> = ["# What players are saying", report.method()]
  if report.caveat() is some(caveat) { blocks.push(escaped(caveat)) }
  for verdict in Verdict.all {
    entries = report.entries_of(verdict)
    if not entries.is_empty() { blocks.push("## {verdict.plural}") }
    for entry in entries {
      blocks.push("### {escaped(entry.theme.topic)}")
      blocks.push(entry.summary())
      for quote in entry.quotes {
        source = "{quote.stars}★, {escaped(version_name(quote.version))}, {quote.origin.label}"
        blocks.push("> “{escaped(quote.text())}” ({source})")
      }
    }
  }

  blocks.join("\n\n") + "\n"
}

// Strangers write the reviews, so their text mustn't be able to start a heading, a link or a tag.
fn escaped(text: Str) -> Text {
  var line = unicode.words(text).join(" ")
  for special in ["\\", "`", "*", "_", "~", "[", "]", "<", "&", "#"] {
    line = line.replace(special, "\\{special}")
  }

  line
}

const headings: List<Text> = [
  "Verdict",
  "Topic",
  "Share",
  "95% range",
  "Reviews in unknown groups",
  "Source",
  "Stars",
  "Version",
  "Quote",
]

// There's a row for each quote, with its theme's figures beside it.
pub fn spreadsheet(report: Report) -> Text {
  var sheet = csv.Writer.for_people(',', headings.map(name => if name == "Version" {
    csv.ColumnFormat.codes
  } else {
    :general
  }))

  sheet.write_row(headings)
  for verdict in Verdict.all {
    for entry in report.entries_of(verdict) {
      for quote in entry.quotes {
        about_quote: List<Text> = [quote.origin.label, "{quote.stars}", quote.version, quote.text()]
        sheet.write_row(theme_cells(entry) + about_quote)
      }
    }
  }

  // Excel needs this mark to read the file as UTF-8.
  "\u{feff}{sheet.take_text()}"
}

fn theme_cells(entry: Entry) -> List<Text> {
  (verdict, topic) = (entry.theme.verdict.label, entry.theme.topic)
  it = entry.estimate else return [verdict, topic, "no estimate", "", ""]
  [verdict, topic, figures.share(it), figures.range(it), "{it.unknown}"]
}

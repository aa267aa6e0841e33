// Strangers write the reviews, so their text mustn't be able to take over the file that it goes in.
import csv
import unicode

// Returns one line of Markdown, in which the text can't start a heading, a link or a tag.
pub fn escaped(text: Str) -> Text {
  var line = unicode.words(text).join(" ")
  for special in ["\\", "`", "*", "_", "~", "[", "]", "<", "&", "#"] {
    line = line.replace(special, "\\{special}")
  }

  line
}

pub fn paragraph(text: Str) -> Text { "\n{escaped(text)}\n" }

pub fn table_cell(text: Str) -> Text { escaped(text).replace("|", "\\|") }

// Returns a CSV in which no cell can run as a formula. `versions` names the columns that have
// versions, which a spreadsheet mustn't take for numbers.
pub fn sheet_of(names: [Text], versions: [Str], rows: [List<Text>]) -> Text {
  var sheet = csv.Writer.for_people(',', names.map(name => if versions.has(name) {
    csv.ColumnFormat.codes
  } else {
    :general
  }))

  sheet.write_row(names)
  for row in rows { sheet.write_row(row) }

  // Excel needs this mark to read the file as UTF-8.
  "\u{feff}{sheet.take_text()}"
}

// Splits pasted text into rows and cells, without asking what they mean.
import csv

// `line` is the number of the first of its `lines`. A quoted cell may run over several.
pub data Row { line: Int, lines: List<Text>, cells: List<Text> }

// A text box does this to whatever is put in it, so a file has to be read in the same way.
pub fn with_plain_breaks(text: Str) -> Text { text.replace("\r\n", "\n").replace("\r", "\n") }

// The first cell is a rating or a heading, so the first separator can't be part of a review.
pub fn separator_of(pasted: Str) -> csv.Separator {
  for byte in pasted.bytes {
    match byte {
      '\t' => return '\t'
      ',' => return ','
      ';' => return ';'
      '|' => return '|'
      else => {}
    }
  }

  ','
}

// Returns the rows that aren't blank. People's own quotation marks aren't valid CSV, so each row is
// read by itself, and a line that doesn't begin a sound one is taken as it stands.
pub fn rows_of(pasted: Str, separator: csv.Separator) -> List<Row> {
  lines = pasted.lines()
  var rows = List<Row>(), start: Size = 0
  while start < lines.size {
    var own = lines[start..start + lines_in_row(lines[start..], separator)].map(line => "{line}")
    cells = csv_cells(own.join("\n"), separator) catch _ {
      own.truncate(1)
      unquoted_cells(own[0], separator)
    }

    if cells.any(cell => not cell.is_blank()) {
      rows.push(Row { line: start + 1, lines: own, cells })
    }

    start += own.size
  }

  rows
}

// A row goes on for as long as a line ends inside quotation marks.
fn lines_in_row(lines: [Str], separator: csv.Separator) -> Size {
  if not ends_in_quotes(lines[0], separator) { return 1 }
  for at in 1..lines.size {
    if not ends_in_quotes("\"{lines[at]}", separator) { return at + 1 }
  }

  1
}

fn ends_in_quotes(line: Str, separator: csv.Separator) -> Bool {
  if not line.has('"') { return false }
  _ = csv_cells(line, separator) catch error { return error.kind == :unclosed_quote }
  false
}

fn csv_cells(row: Str, separator: csv.Separator) -> List<Text> fails csv.ParseError {
  repaired = csv.repair(row, separator, csv.Leniency { quotes: :allow_stray })
  csv.rows(repaired, separator).first() else []
}

pub fn unquoted_cells(line: Str, separator: csv.Separator) -> List<Text> {
  line.split(separator).list().map(cell => "{cell}")
}

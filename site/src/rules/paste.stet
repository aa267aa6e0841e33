// Reads reviews from a spreadsheet's cells, a store's CSV export, or lines typed by hand.
import csv
import ./groups { Review, Stars }
import ./rows { Row, rows_of, separator_of, unquoted_cells, with_plain_breaks }

pub table Problem | text: Str {
  bad_stars       | "doesn't have a rating from 1 to 5"
  bad_version     | "doesn't have a version between its rating and its text"
  extra_cells     | "has more cells than there are headings"
  inside_quotes   | "is inside an earlier line's quotation marks, so it's read as part of that review"
}

pub data BadLine { key number: Int, problem: Problem }

// `wordless` counts the ratings that came with no text, which leaves nothing to read.
pub data Paste {
  reviews: List<Review> = [],
  wordless: Int = 0,
  bad_lines: List<BadLine> = [],
  has_version_column: Bool = true,
  needs_headings: Bool = false,
}

// These are the positions of the columns that a row of headings names, out of `count`.
data Columns { count: Size, stars: Size, version: Size?, title: Size?, text: Size }

type Layout = with_headings(Columns) | without_headings

// Without headings, a row is stars, version and text.
const usual_cells = 3

// The best name comes first, since Google Play has both a version's name and its code.
const stars_names = ["stars", "star rating", "rating", "score"]

const version_names = [
  "version", "app version name", "app version", "appversion", "reviewcreatedversion",
]

const title_names = ["title", "review title"]
const text_names = ["review text", "text", "review", "body", "content", "comment"]

pub fn read_paste(given: Str) -> Paste {
  // A paste that's refused has nothing to deal.
  claim if result.needs_headings { result.reviews.is_empty() }

  pasted = with_plain_breaks(given)
  separator = separator_of(pasted)
  rows = rows_of(pasted, separator)
  if named_columns(rows.first()?.cells else []) is some(columns) {
    return Paste {
      ..read_rows(rows[1..], :with_headings(columns), separator),
      has_version_column: columns.version is not none,
    }
  }

  if has_more_columns(rows, separator) { return Paste { needs_headings: true } }
  read_rows(rows, :without_headings, separator)
}

fn read_rows(rows: [Row], layout: Layout, separator: csv.Separator) -> Paste {
  var paste = Paste {}
  for row in rows {
    paste.add(row, layout, separator)
    paste.bad_lines += swallowed_by(row, layout, separator)
  }

  paste
}

// Whether the rows are a sheet's, with more than the usual columns. A player types commas but not
// tabs, so with any other separator only a row of headings can show that.
fn has_more_columns(rows: [Row], separator: csv.Separator) -> Bool {
  if separator == '\t' and rows.any(row => has_text_from(row.cells, usual_cells)) { return true }

  first = rows.first() else return false
  first.cells.size > usual_cells and column_named(stars_names, as_headings(first.cells)) is not none
}

fn has_text_from(cells: [Text], column: Size) -> Bool {
  column < cells.size and cells[column..].any(cell => not cell.is_blank())
}

fn Paste.add(edit self, row: Row, layout: Layout, separator: csv.Separator) {
  review = review_in(row.cells, layout, separator) catch problem {
    @bad_lines.push(BadLine { number: row.line, problem })
    return
  }

  if review.text.is_empty() { @wordless += 1 } else { @reviews.push(review) }
}

// Two stray quotation marks make sound CSV of all that's between them. Only the reader can tell
// that from one long review, so she's told of each further line that looks like a review itself.
fn swallowed_by(row: Row, layout: Layout, separator: csv.Separator) -> List<BadLine> {
  if row.lines.size == 1 { return [] }

  var alike = List<BadLine>()
  for at, line in row.lines {
    review = review_in(unquoted_cells(line, separator), layout, separator) catch _ { continue }
    if review.text.is_empty() { continue }
    alike.push(BadLine { number: row.line + at, problem: :inside_quotes })
  }

  alike[min(1, alike.size)..]
}

fn as_headings(cells: [Text]) -> List<Text> {
  cells.map(cell => cell.trim().lower_ascii().replace("_", " "))
}

fn named_columns(cells: [Text]) -> Columns? {
  headings = as_headings(cells)
  Columns {
    count: cells.size,
    stars: try column_named(stars_names, headings),
    version: column_named(version_names, headings),
    title: column_named(title_names, headings),
    text: try column_named(text_names, headings),
  }
}

fn column_named(names: [Str], headings: [Text]) -> Size? {
  names.filter_map(name => headings.find_where(heading => heading == name)).first()
}

fn review_in(cells: [Text], layout: Layout, separator: csv.Separator) -> Review fails Problem {
  match layout {
    :with_headings(columns) => review_with_headings(cells, columns, separator)
    :without_headings => review_without_headings(cells, separator)
  }
}

fn review_with_headings(cells: [Text], columns: Columns, separator: csv.Separator) -> Review {
  rating = cell_at(cells, columns.stars)
  stars = stars_in(rating.strip_suffix(".0") else rating) else fail Problem.bad_stars
  if cells.size > columns.count and columns.text != columns.count - 1 { fail Problem.extra_cells }

  body = text_at(cells, columns.text, columns.count, separator)
  parts: List<Text> = [cell_at(cells, columns.title), body]
  Review {
    stars,
    version: cell_at(cells, columns.version),
    text: parts.filter(part => not part.is_empty()).join("\n"),
  }
}

// Nothing says that the cells are in the right order, so this is stricter. A first cell of "1.0" is
// more likely to be a version in the wrong column than one star.
fn review_without_headings(cells: [Text], separator: csv.Separator) -> Review {
  stars = stars_in(cell_at(cells, 0)) else fail Problem.bad_stars
  version = cell_at(cells, 1)
  if cells.size < usual_cells or not could_be_version(version) { fail Problem.bad_version }

  Review { stars, version, text: text_at(cells, 2, usual_cells, separator) }
}

// A review in the last column may have separators of its own, which give its row more cells than
// were expected. But they alone don't make a review.
fn text_at(cells: [Text], column: Size, expected_cells: Size, separator: csv.Separator) -> Text {
  if cells.size <= expected_cells { return cell_at(cells, column) }
  if has_text_from(cells, column) { cells[column..].join("{Char(separator)}").trim() } else { "" }
}

// A row may leave off its last cells.
fn cell_at(cells: [Text], column: Size?) -> Text {
  cells.get(column else return "")?.trim() else ""
}

fn could_be_version(cell: Str) -> Bool {
  cell.is_empty() or (cell.words().list().size <= 2 and cell.bytes.any(byte => byte.is_digit()))
}

fn stars_in(cell: Str) -> Stars? {
  plain = cell.lower_ascii().replace("☆", "").replace("\u{fe0f}", "").replace("⭐", "★")
  if plain.replace("★", "").is_empty() { return Stars.of(plain.char_count()) }

  for unit in ["stars", "star", "/5", "★", ""] {
    if plain.strip_suffix(unit) is some(number) { return Stars.of(try number.trim().to_int()) }
  }

  none
}

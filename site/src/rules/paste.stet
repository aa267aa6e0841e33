// Reads reviews from a spreadsheet's cells, a store's CSV export, or lines typed by hand.
import csv
import ./groups { Group, Review, Stars }

pub table Problem | text: Str {
  bad_stars       | "doesn't have a rating from 1 to 5"
  bad_version     | "doesn't have a version between its rating and its text"
  extra_cells     | "has more cells than there are headings"
  inside_quotes   | "is inside an earlier line's quotation marks, so it's read as part of that review"
}

pub data BadLine { key number: Int, problem: Problem }

// `wordless` counts the ratings that came with no text, which leaves nothing to read.
pub data Paste {
  reviews: List<Review> = [],
  wordless: Int = 0,
  bad_lines: List<BadLine> = [],
  has_version_column: Bool = true,
  needs_headings: Bool = false,
}

// `line` is the number of the first of its `lines`. A quoted cell may run over several.
data Row { line: Int, lines: List<Text>, cells: List<Text> }

data Columns { count: Size, stars: Size, version: Size?, title: Size?, text: Size, are_named: Bool }

const usual_columns = Columns {
  count: 3,
  stars: 0,
  version: 1,
  title: none,
  text: 2,
  are_named: false,
}

// The best name comes first, since Google Play has both a version's name and its code.
const stars_names = ["stars", "star rating", "rating", "score"]

const version_names = [
  "version", "app version name", "app version", "appversion", "reviewcreatedversion",
]

const title_names = ["title", "review title"]
const text_names = ["review text", "text", "review", "body", "content", "comment"]

pub fn read_paste(given: Str) -> Paste {
  // A paste that's refused has nothing to deal.
  claim if result.needs_headings { result.reviews.is_empty() }

  pasted = with_plain_breaks(given)
  separator = separator_of(pasted)
  rows = rows_of(pasted, separator)
  columns = named_columns(rows.first()?.cells else []) else usual_columns
  if not columns.are_named and has_more_columns(rows, separator) {
    return Paste { needs_headings: true }
  }

  var paste = Paste { has_version_column: columns.version is not none }
  for row in rows[if columns.are_named { 1 } else { 0 }..] {
    paste.add(row, columns, separator)
    paste.bad_lines += swallowed_by(row, columns, separator)
  }

  paste
}

// Whether the rows are a sheet's, with more than the usual columns. A player types commas but not
// tabs, so with any other separator only a row of headings can show that.
fn has_more_columns(rows: [Row], separator: csv.Separator) -> Bool {
  usual = usual_columns.count
  if separator == '\t' and rows.any(row => has_text_from(row.cells, usual)) { return true }

  first = rows.first() else return false
  first.cells.size > usual and column_named(stars_names, as_headings(first.cells)) is not none
}

fn has_text_from(cells: [Text], column: Size) -> Bool {
  column < cells.size and cells[column..].any(cell => not cell.is_blank())
}

fn Paste.add(edit self, row: Row, columns: Columns, separator: csv.Separator) {
  review = review_in(row.cells, columns, separator) catch problem {
    @bad_lines.push(BadLine { number: row.line, problem })
    return
  }

  if review.text.is_empty() { @wordless += 1 } else { @reviews.push(review) }
}

// Two stray quotation marks make sound CSV of all that's between them. Only the reader can tell
// that from one long review, so she's told of each further line that looks like a review itself.
fn swallowed_by(row: Row, columns: Columns, separator: csv.Separator) -> List<BadLine> {
  if row.lines.size == 1 { return [] }

  var alike = List<BadLine>()
  for at, line in row.lines {
    review = review_in(unquoted_cells(line, separator), columns, separator) catch _ { continue }
    if review.text.is_empty() { continue }
    alike.push(BadLine { number: row.line + at, problem: :inside_quotes })
  }

  alike[min(1, alike.size)..]
}

// A text box does this to whatever is put in it, so a file has to be read in the same way.
fn with_plain_breaks(text: Str) -> Text { text.replace("\r\n", "\n").replace("\r", "\n") }

// The first cell is a rating or a heading, so the first separator can't be part of a review.
fn separator_of(pasted: Str) -> csv.Separator {
  for byte in pasted.bytes {
    match byte {
      '\t' => return '\t'
      ',' => return ','
      ';' => return ';'
      '|' => return '|'
      else => {}
    }
  }

  ','
}

// Returns the rows that aren't blank. People's own quotation marks aren't valid CSV, so each row is
// read by itself, and a line that doesn't begin a sound one is taken as it stands.
fn rows_of(pasted: Str, separator: csv.Separator) -> List<Row> {
  lines = pasted.lines()
  var rows = List<Row>(), start: Size = 0
  while start < lines.size {
    var own = lines[start..start + lines_in_row(lines[start..], separator)].map(line => "{line}")
    cells = csv_cells(own.join("\n"), separator) catch _ {
      own.truncate(1)
      unquoted_cells(own[0], separator)
    }

    if cells.any(cell => not cell.is_blank()) {
      rows.push(Row { line: start + 1, lines: own, cells })
    }

    start += own.size
  }

  rows
}

// A row goes on for as long as a line ends inside quotation marks.
fn lines_in_row(lines: [Str], separator: csv.Separator) -> Size {
  if not ends_in_quotes(lines[0], separator) { return 1 }
  for at in 1..lines.size {
    if not ends_in_quotes("\"{lines[at]}", separator) { return at + 1 }
  }

  1
}

fn ends_in_quotes(line: Str, separator: csv.Separator) -> Bool {
  if not line.has('"') { return false }
  _ = csv_cells(line, separator) catch error { return error.kind == :unclosed_quote }
  false
}

fn csv_cells(row: Str, separator: csv.Separator) -> List<Text> fails csv.ParseError {
  repaired = csv.repair(row, separator, csv.Leniency { quotes: :allow_stray })
  csv.rows(repaired, separator).first() else []
}

fn unquoted_cells(line: Str, separator: csv.Separator) -> List<Text> {
  line.split(separator).list().map(cell => "{cell}")
}

fn as_headings(cells: [Text]) -> List<Text> {
  cells.map(cell => cell.trim().lower_ascii().replace("_", " "))
}

fn named_columns(cells: [Text]) -> Columns? {
  headings = as_headings(cells)
  Columns {
    count: cells.size,
    stars: try column_named(stars_names, headings),
    version: column_named(version_names, headings),
    title: column_named(title_names, headings),
    text: try column_named(text_names, headings),
    are_named: true,
  }
}

fn column_named(names: [Str], headings: [Text]) -> Size? {
  names.filter_map(name => headings.find_where(heading => heading == name)).first()
}

fn review_in(cells: [Text], columns: Columns, separator: csv.Separator) -> Review fails Problem {
  rating = cell_at(cells, columns.stars)
  version = cell_at(cells, columns.version)

  // Without headings, "1.0" is more likely to be a version in the wrong column than one star.
  stars = stars_in(if columns.are_named { rating.strip_suffix(".0") else rating } else { rating })
    else fail Problem.bad_stars
  if not columns.are_named and (cells.size < 3 or not could_be_version(version)) {
    fail Problem.bad_version
  }

  // A review in the last column may have separators of its own, but they alone don't make one.
  body: Text = if cells.size <= columns.count {
    cell_at(cells, columns.text)
  } else if columns.text != columns.count - 1 {
    fail Problem.extra_cells
  } else if has_text_from(cells, columns.text) {
    cells[columns.text..].join("{Char(separator)}").trim()
  } else {
    ""
  }

  parts: List<Text> = [cell_at(cells, columns.title), body]
  Review { stars, version, text: parts.filter(part => not part.is_empty()).join("\n") }
}

// A row may leave off its last cells.
fn cell_at(cells: [Text], column: Size?) -> Text {
  cells.get(column else return "")?.trim() else ""
}

fn could_be_version(cell: Str) -> Bool {
  cell.is_empty() or (cell.words().list().size <= 2 and cell.bytes.any(byte => byte.is_digit()))
}

fn stars_in(cell: Str) -> Stars? {
  plain = cell.lower_ascii().replace("☆", "").replace("\u{fe0f}", "").replace("⭐", "★")
  if plain.replace("★", "").is_empty() { return Stars.of(plain.char_count()) }

  for unit in ["stars", "star", "/5", "★", ""] {
    if plain.strip_suffix(unit) is some(number) { return Stars.of(try number.trim().to_int()) }
  }

  none
}

// Returns the reviews as they'd be read now. An older study may still have a file's line breaks.
pub fn pasted_before(groups: [Group]) -> List<Review> {
  groups.flat_map(group => group.deck).map(it => Review { ..it, text: with_plain_breaks(it.text) })
}

// The text can't say whether a match is the same review or another player's, so the reader does.
pub table PasteKind | text: Str {
  includes_earlier  | "It includes reviews that I've pasted before"
  only_new          | "It has only new reviews"
}

// Returns the reviews that a paste adds, or none until the reader has said which kind it is.
pub fn reviews_to_add(reviews: [Review], earlier: [Review], kind: PasteKind?) -> List<Review>? {
  claim (result is none) == (kind is none and any it in reviews { earlier.has(it) })
  claim if result is some(added) and kind == :includes_earlier {
    every it: Review {
      added.count_of(it) == max(0, reviews.count_of(it) - earlier.count_of(it))
    }
  }

  // No player's review is lost without the reader's word.
  claim if result is some(added) and kind != :includes_earlier { added == reviews }

  if kind == :includes_earlier { return without_repeats(reviews, earlier) }
  if kind is none {
    known = Set.of(earlier)
    if reviews.any(it => known.has(it)) { return none }
  }

  reviews
}

// Returns the reviews that aren't among `earlier`. Each earlier one cancels just one that's the
// same, since many players really do write only "Great game".
pub fn without_repeats(reviews: [Review], earlier: [Review]) -> List<Review> {
  claim every it: Review {
    result.count_of(it) == max(0, reviews.count_of(it) - earlier.count_of(it))
  }

  var unmatched = Map<Review, Int>(), fresh = List<Review>()
  for at, review in earlier {
    invariant every it: Review { (unmatched.get(it) else 0) == earlier[..at].count_of(it) }

    unmatched.get_or_insert(review, 0) += 1
  }

  for at, review in reviews {
    invariant every it: Review {
      surplus = reviews[..at].count_of(it) - earlier.count_of(it)
      fresh.count_of(it) == max(0, surplus) and (unmatched.get(it) else 0) == max(0, -surplus)
    }

    if edit unmatched.get(review) is some(count) and count > 0 {
      count -= 1
    } else {
      fresh.push(review)
    }
  }

  fresh
}

fn reviews_in(pasted: Str) -> List<Text> {
  paste = read_paste(pasted)
  expect paste.bad_lines == []
  paste.reviews.map(it => "{it.stars}|{it.version}|{it.text}")
}

test "typed lines keep their commas and quotation marks" {
  expect reviews_in("5, 1.0, Fun, fast, free\n\n1,1.1,\"Free\", they said, \"no ads\"\n")
    == ["5|1.0|Fun, fast, free", "1|1.1|\"Free\", they said, \"no ads\""]
}

test "a quotation mark that's never closed doesn't swallow the reviews after it" {
  expect reviews_in("1,1.0,\"Bad\n5,1.0,Good") == ["1|1.0|\"Bad", "5|1.0|Good"]
}

test "one stray quotation mark doesn't spoil the other rows' quoted cells" {
  expect reviews_in("1\t1.0\t\"Bad\n2\t1.0\t\"Nice art.\nBut it crashes.\"")
    == ["1|1.0|\"Bad", "2|1.0|Nice art.\nBut it crashes."]
}

test "a file that's cut short keeps the reviews before the cut" {
  expect reviews_in("stars,text,date\n1,\"Crashes, a lot\",May\n5,Good,May\n2,\"Cut sho")
    == ["1||Crashes, a lot", "5||Good", "2||\"Cut sho"]
}

test "reviews that lie between two stray quotation marks aren't lost without a word" {
  paste = read_paste("1,1.0,\"Bad\n5,1.0,Good\n3,1.0,Too small on my 6\"\n4,1.0,Fine")
  expect paste.reviews.size == 2 and paste.bad_lines.map(it => it.number) == [2, 3]
}

test "a spreadsheet's cells are found by their headings, in any order" {
  expect reviews_in(
    "Review\tDate\tRating\tVersion\r\n\"Two\nlines, one; review\"\tMay\t4.0\t2.1\r\n"
  ) == ["4|2.1|Two\nlines, one; review"]
}

test "Google Play's export is read, with each title above its text" {
  headings = "App Version Code,App Version Name,Star Rating,Review Title,Review Text,Review Link"
  paste = read_paste("{headings}\n17,1.0.2,2,Ugh,\"Crashes, a lot\",x\n17,1.0.2,5,,,x\n,,3,,Fine,x")
  expect paste.reviews.map(it => (it.version, it.text))
    == [("1.0.2", "Ugh\nCrashes, a lot"), ("", "Fine")]
  expect paste.wordless == 1
}

test "a rating can be spelled in several ways" {
  ratings = ["4", "4 Stars", "4/5", "4★", "★★★★☆", "⭐️⭐️⭐️⭐️"]
  expect ratings.all(rating => stars_in(rating) == 4)
  expect ["", "0", "6", "4.5", "4/10", "☆☆☆", "good"].all(rating => stars_in(rating) is none)
}

test "a line that can't be read is reported by its number, and the rest are kept" {
  paste = read_paste("5;1.0;Good\n\n7;1.0;Wow\n1.0;5;Swapped\n4;No version; sorry\n4;Hm\n2;;Meh")
  expect paste.reviews.map(it => it.text) == ["Good", "Meh"]
  expect paste.bad_lines.map(it => (it.number, it.problem))
    == [(3, :bad_stars), (4, :bad_stars), (5, :bad_version), (6, :bad_version)]
}

expect read_paste("text,stars\n3,5,stars").bad_lines
  == [BadLine { number: 2, problem: :extra_cells }]

// Only a row that has no text loses its last commas.
expect reviews_in("2,1.0,Meh,,\n2,1.0,,2027-01-06\n2,1.0,\",,\"")
  == ["2|1.0|Meh,,", "2|1.0|,2027-01-06", "2|1.0|,,"]

expect reviews_in("stars,version,title,text\n2,1.0,Meh, , ,") == ["2|1.0|Meh"]
expect reviews_in("stars\tversion\ttext\n2\t1.0\tMeh\treally") == ["2|1.0|Meh\treally"]
expect reviews_in("2\t1.0\t\"Meh\treally\"\t \t") == ["2|1.0|Meh\treally"]
expect read_paste("\nDate; STAR_RATING ;Version;Remarks") == Paste { needs_headings: true }
expect read_paste(" \n") == Paste {}
expect read_paste("stars,text") == Paste { has_version_column: false }
expect not read_paste(",Rating,Review\n7.3,1,Crashes").has_version_column

fn tidied(cell: Str) -> Text { cell.trim().replace("\r\n", "\n").replace("\r", "\n") }

test "whatever a spreadsheet holds is read back" (reviews: List<Review>) {
  var sheet = csv.Writer.for_programs('\t')
  sheet.write_row(["Stars", "Version", "Review"])
  for it in reviews { sheet.write_row(["{it.stars}", it.version, it.text]) }

  trimmed = reviews.map(it => Review { ..it, version: tidied(it.version), text: tidied(it.text) })
  paste = read_paste(sheet.take_text())
  expect paste.reviews == trimmed.filter(it => not it.text.is_empty())
  expect paste.reviews.size + paste.wordless == reviews.size
}

test "no text makes the reader panic" (pasted: Text) { _ = read_paste(pasted) }

type Break = lf | crlf | cr

table text_of(line_break: Break) -> Str {
  :lf   => "\n"
  :crlf => "\r\n"
  :cr   => "\r"
}

test "a sheet has the same reviews whatever its line breaks" (line_counts: List<u8>, it: Break) {
  rows = line_counts.map(count => "1,1.0,\"Bad.{"\nWorse.".repeat(count % 3)}\"\n")
  sheet = "stars,version,text\n{rows.join("")}"
  paste = read_paste(sheet.replace("\n", text_of(it)))
  expect paste.reviews.size == rows.size and paste == read_paste(sheet)
}

// Some cells are quoted as a spreadsheet would, and the rest are just as the player wrote them.
table Cell     | written: Str               | meant: Str {
  plain        | "Good"                     | "Good"
  with_commas  | `"Fun, fast; free"`        | "Fun, fast; free"
  with_lines   | "\"Nice.\n\nBut slow.\""   | "Nice.\n\nBut slow."
  with_doubled | "\"So \"\"fun\"\"\nNot.\"" | "So \"fun\"\nNot."
  sarcastic    | `"Free" my foot`           | `"Free" my foot`
  quoting      | `They say "fun"`           | `They say "fun"`
  left_open    | `"Worst ever`              | `"Worst ever`
  in_inches    | `Tiny on my 6"`            | `Tiny on my 6"`
}

test "each review is read as it was meant whatever is around it, or else a line is reported" (
  cells: List<Cell>,
) {
  gap = each(",", "\t", ";")
  (heading, ending): (Text, Text) =
    each(("", ""), ("stars,version,text\n", ""), ("stars,version,text,date\n", ",May"))
  rows = cells.map(cell => "1{gap}1.0{gap}{cell.written}{ending.replace(",", gap)}\n")
  paste = read_paste(heading.replace(",", gap) + rows.join(""))

  // Only these two together can be taken for one quoted cell.
  if not (cells.has(:left_open) and cells.has(:in_inches)) { expect paste.bad_lines == [] }
  if paste.bad_lines.is_empty() {
    expect paste.reviews.map(it => it.text) == cells.map(cell => "{cell.meant}")
  }

  expect paste.reviews.size + paste.bad_lines.size == cells.size
}

type Column = review | title | date | author
type Headings = known | unknown | missing

// `padding` is the empty cells that a spreadsheet may add after a rating with no text.
type Padding = Size where it <= 3
data SheetRow { stars: Stars, has_text: Bool, padding: Padding }

fn cell_of(row: SheetRow, column: Column) -> Text {
  match column {
    :review => if row.has_text { "Slow" } else { "" }
    :title => if row.has_text { "Bad" } else { "" }
    :date => "2027-01-05"
    :author => "Ann"
  }
}

test "a sheet's reviews are read just as they're written, or else none of them is" (
  drawn: List<Column>,
  more_rows: List<SheetRow>,
) {
  (gap, headings) = (each("\t", ",", ";", "|"), each(Headings.all))
  var columns = List<Column>()
  for column in drawn + [Column.review] {
    if not columns.has(column) { columns.push(column) }
  }

  // Without tabs or headings, a further column can't be told from the rest of a typed sentence.
  if gap != "\t" and headings == :missing { columns = [:review] }

  rows = [SheetRow { stars: 1, has_text: true, padding: 0 }] + more_rows
  top = "Rating{gap}Version{gap}{columns.map(it => it.name).join(gap)}\n"
  lines = rows.map(row => {
    padding = if row.has_text or columns.last() != :review { 0 } else { row.padding }
    cells = columns.map(it => cell_of(row, it))
    "{row.stars}{gap}1.0{gap}{cells.join(gap)}{gap.repeat(padding)}\n"
  })

  first_line: Text = match headings {
    :known => top
    :unknown => top.replace("review", "remarks")
    :missing => ""
  }

  paste = read_paste(first_line + lines.join(""))
  if headings != :known and columns.size > 1 and paste.reviews.is_empty() { return }

  text: Text = if columns.has(:title) { "Bad\nSlow" } else { "Slow" }
  expect paste.reviews == rows
    .filter(row => row.has_text)
    .map(row => Review { stars: row.stars, version: "1.0", text })
  expect paste.wordless == rows.count(row => not row.has_text)
}

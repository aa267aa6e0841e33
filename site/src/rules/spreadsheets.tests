import csv
import ./fixtures { compared_with, crashes, mark, report_quoting, steep_fall }
import ./marks { Theme }

test "a review can't run as a formula, and is quoted once though it was also searched for" {
  expect quotes_sheet(report_quoting("=1+1")).lines()[1..]
    == [`"Complaint","Crashes","100%","exact","0","random sample","1","'1.10","'=1+1"`]
}

fn first_row(compared: Comparison) -> List<Text> { csv.rows(comparison_sheet(compared), ',')[1] }

test "a side with nothing read is exported as unknown, with no change or range" {
  expect first_row(compared_with("1.2", [mark(crashes)])).join(",")
    == "Complaint,Crashes,'1.10,100%,exact,0,'1.2,Unknown,,3,,,Unknown"
}

test "a topic or a version can't run as a formula" {
  cells = first_row(compared_with("=[a](b)", [mark(Theme { ..crashes, topic: "=a|<b>" })]))
  expect (cells[1], cells[6]) == ("'=a|<b>", "'=[a](b)")
}

fn cell_for(tenths: Int, unknown: Int = 0) -> Text {
  points_cell(Change {
    whole: 1000,
    likely: tenths,
    low: -1000,
    high: 1000,
    unknown_before: 0,
    unknown_after: unknown,
    is_exact: false,
  })
}

test "only a change that's just a negative whole number is given a hyphen" {
  expect [-5, -10, -300, -1000].map(it => cell_for(it)) == ["-1", "-1", "-30", "-100"]
  expect [-4, 300, 4, 0].map(it => cell_for(it)) == ["−<1", "+30", "+<1", "0"]
  expect [-350, -4, 0].map(it => cell_for(it, unknown: 1)) == ["−35 ?", "−<1 ?", "0 ?"]
}

test "a fall has a hyphen, though its range and a topic don't" {
  cells = first_row(steep_fall(Theme { ..crashes, topic: "−5" }))
  expect (cells[1], cells[10], cells[11]) == ("−5", "-100", "−100 to −99")
}

import csv
import ./comparison { comparison_of }
import ./fixtures { alike, crashes, mark, read_from, study_of }
import ./marks { Mark, Theme }

// Before's one review has these marks, and none of After's three has been read.
fn compared_with(version: Str, marks: [Mark]) -> Comparison {
  var study = study_of(alike(1, 1, version: "1.10") + alike(3, 1, version: version))
  study.set_side("1.10", :before)
  study.set_side(version, :after)
  read_from(edit study, 0, marks)
  comparison_of(study) else panic("both sides have a version")
}

test "a side with nothing read is exported as unknown, with no change or range" {
  compared = compared_with("1.2", [mark(crashes)])
  expect comparison_section(compared).lines().last()
    == "| Complaint | Crashes | 100% (exact) | Unknown |  |  | Unknown |"
  expect csv.rows(comparison_sheet(compared), ',')[1].join(",")
    == "Complaint,Crashes,'1.10,100%,exact,0,'1.2,Unknown,,3,,,Unknown"
}

test "a topic or a version can't add a column or a link, or run as a formula" {
  compared = compared_with("=[a](b)", [mark(Theme { ..crashes, topic: "=a|<b>" })])
  expect comparison_section(compared).contains(`| Complaint | =a\|\<b> | 100%`)
  expect comparison_section(compared)
    .contains(`After: =\[a\](b). 0 of 3 reviews read. Unknown: 3 reviews, in 1★ on =\[a\](b).`)
  cells = csv.rows(comparison_sheet(compared), ',')[1]
  expect (cells[1], cells[6]) == ("'=a|<b>", "'=[a](b)")
}

test "a comparison with no rows says so, and has no table" {
  expect comparison_section(compared_with("1.2", []))
    .ends_with("on 1.2.\n\nNo topic has been marked on a finished card of either side.\n")
}

test "only a change that's just a negative whole number is given a hyphen" {
  expect ["−1", "−30", "−100"].map(it => as_number(it)) == ["-1", "-30", "-100"]
  other = each("−35 ?", "−<1", "−<1 ?", "+30", "+<1", "0", "0 ?", "")
  expect as_number(other) == other
}

test "a fall has a hyphen in the CSV, though its range, a topic and the Markdown don't" {
  var study = study_of(alike(1, 1, version: "1.0") + alike(100, 1, version: "1.1"))
  study.set_side("1.0", :before)
  study.set_side("1.1", :after)
  read_from(edit study, 0, [mark(Theme { ..crashes, topic: "−5" })])
  for _ in 0..99 { read_from(edit study, 1, []) }
  compared = comparison_of(study) else panic("both sides have a version")
  cells = csv.rows(comparison_sheet(compared), ',')[1]
  expect (cells[1], cells[10], cells[11]) == ("−5", "-100", "−100 to −99")
  expect comparison_section(compared).ends_with("| −100 | −100 to −99 | Less common |\n")
}

import ./fixtures { crashes, mark, read_from, study_of }
import ./groups { Review }
import ./marks { Mark }
import ./report { report_of }
import ./sample { Place }

fn report_quoting(text: Str) -> Report {
  var study = study_of([Review { stars: 1, version: "1.10", text }])
  read_from(edit study, 0, [
    Mark { ..mark(crashes), judgment: mark(crashes, at: text.size - 1).judgment },
  ])
  study.add_mark(:searched(Place { group: 0, depth: 0 }), mark(crashes))
  report_of(study, 3, true)
}

test "a review can't add a heading, a link or a tag to the Markdown" {
  lines = markdown(report_quoting("Bad\n# [win](x) <img>")).lines()
  expect lines.last() == `> “Bad \# \[win\](x) \<img>” (1★, 1.10, random sample)`
}

test "a review can't run as a formula, and is quoted once though it was also searched for" {
  expect spreadsheet(report_quoting("=1+1")).lines()[1..]
    == [`"Complaint","Crashes","100%","exact","0","random sample","1","'1.10","'=1+1"`]
}

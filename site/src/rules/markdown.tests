import ./fixtures { compared_with, crashes, mark, report_quoting, steep_fall }
import ./marks { Theme }

test "a review can't add a heading, a link or a tag to the Markdown" {
  lines = markdown(report_quoting("Bad\n# [win](x) <img>")).lines()
  expect lines.last() == `> “Bad \# \[win\](x) \<img>” (1★, 1.10, random sample)`
}

test "a side with nothing read is exported as unknown, with no change or range" {
  expect comparison_section(compared_with("1.2", [mark(crashes)])).lines().last()
    == "| Complaint | Crashes | 100% (exact) | Unknown |  |  | Unknown |"
}

test "a topic or a version can't add a column or a link" {
  text = comparison_section(compared_with("=[a](b)", [mark(Theme { ..crashes, topic: "=a|<b>" })]))
  expect text.contains(`| Complaint | =a\|\<b> | 100%`)
  expect text.contains(
    `After: =\[a\](b). 0 of 3 reviews read. Unknown: 3 reviews, in 1★ on =\[a\](b).`
  )
}

test "a comparison with no rows says so, and has no table" {
  expect comparison_section(compared_with("1.2", []))
    .ends_with("on 1.2.\n\nNo topic has been marked on a finished card of either side.\n")
}

test "a fall keeps its minus sign" {
  expect comparison_section(steep_fall(crashes)).ends_with("| −100 | −100 to −99 | Less common |\n")
}

import test_tabs { BrowserTab, css }
import ../steps { launch, mark, open_result, read_two, start_with }

with test_tabs

fn open_report() -> BrowserTab {
  tab = start_with(launch())
  read_two(tab)
  open_result(tab, "ads")
  mark(tab, "ads", "many", "Complaint")
  for button in ["Done", "Report"] { tab.click(button) }
  tab
}

const expected = """
  # What players are saying

  Based on a random sample of 2 out of 100 reviews, in 3 groups. Each group is weighted by its true size, and a review counts once for each complaint or point of praise.

  Nothing has been read in 1 group with 10 reviews (10% of all). These are unknown: 3★ on 1.1. The shares add nothing for them, and the ranges allow for anything in them.

  ## Complaints

  ### Crashes

  About 30% of all reviews, plus any in unknown groups (95% range 1–97%). Seen in 1 of the 2 read.

  > “The art is lovely, but it crashes all the time. …” (1★, 1.0, random sample)

  ### Ads

  No estimate, since it was only found by searching.

  > “Far too many ads.” (3★, 1.1, found by search)

  ## Praise

  ### Art

  About 90% of all reviews, plus any in unknown groups (95% range 15–100%). Seen in 2 of the 2 read.

  > “Lovely art and great music.” (5★, 1.0, random sample)

  > “The art is lovely, but it crashes all the time. …” (1★, 1.0, random sample)

  """

test "the exports have the figures, the unknown groups, and where each quote came from" {
  set_time_limit(120s)
  tab = open_report()
  for button in ["Copy as Markdown", "Download Markdown", "Download CSV"] { tab.click(button) }
  expect tab.copied() == expected
  expect tab.downloads()[0].text() == expected
  expect tab.downloads()[1].text().lines()[1..3] == [
    `"Complaint","Crashes","30%","1–97%","10","random sample","1","'1.0","The art is lovely, but it crashes all the time. …"`,
    `"Complaint","Ads","no estimate","","","found by search","3","'1.1","Far too many ads."`,
  ]
}

test "the preview follows the choice of quotes" {
  set_time_limit(120s)
  tab = open_report()
  expect tab.texts(css("h3")) == ["Crashes", "Ads", "Art"] and tab.is_visible("Found by search")
  expect tab.has_text(css(".caveat"), "These are unknown: 3★ on 1.1.")
  tab.click("Add quotes found by search")
  tab.type("Quotes from the sample", "Up to 1 for each")
  expect tab.texts(css("blockquote"))
    == ["The art is lovely, but it crashes all the time. …", "Lovely art and great music."]
}

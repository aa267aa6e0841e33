import csv
import test_tabs { css, open_tab, role, wait }
import ./steps { ads, compare, downloaded, launch, mark, read_two, start_with, work_file }

with test_tabs

// This is the run that README.md shows.
test "four reviews go from a paste to an estimate, and then to an exact count" {
  set_time_limit(120s)
  tab = open_tab("/")
  tab.paste("Reviews", ads(3) + "5,1.0,Lovely art")
  expect tab.texts(css(".summary")) == ["4 reviews in 2 groups"]
  tab.click("Shuffle and deal")
  mark(tab, "ads", "endless", "Complaint")
  for button in ["Next", "Estimates"] { tab.click(button) }
  expect tab.texts(css(".complaint tbody tr")) == ["Ads 75% + ? 25–100% 1 of 1"]
  expect tab.attribute(css("tbody .share small"), "data-tip") == "Plus an unknown part of 1 review"
  expect csv.rows(downloaded(tab, "CSV"), ',')[1][1..5] == ["Ads", "75%", "25–100%", "1"]

  tab.click(role(:tab, "Read"))
  mark(tab, "art", "Lovely", "Praise")
  tab.click("Next")
  for _ in 0..2 {
    for button in ["Mark it the same way", "Next"] { tab.click(button) }
  }

  tab.click("Estimates")
  expect tab.texts(css("tbody tr")) == ["Ads 75% exact 3 of 4", "Art 25% exact 1 of 4"]
  expect tab.texts(css(".headline")) == ["Exactly 3 reviews out of 4"]
  expect downloaded(tab, "Markdown")
    .contains("### Ads\n\n75% of all reviews, by an exact count. Seen in 3 of the 4 read.\n")
}

test "the reader's place and marks are still there after a reload" {
  tab = start_with(launch())
  tab.click("Nothing to mark")
  mark(tab, "art", "lovely", "Praise")
  tab.reload()
  expect tab.texts(css("h1")) == ["Review 2 of 30"]
  expect tab.texts(css(".marks q")) == ["lovely"]
}

test "the example says that it's made up, and leaves nothing behind" {
  set_time_limit(120s)
  tab = open_tab("/")
  tab.click("Try an example launch")
  tab.reload()
  expect tab.is_visible("90 of 4,840 reviews read") and tab.count(css(".example-notice")) == 1
  for button in ["Back", "Use my own reviews", "Try an example launch"] { tab.click(button) }
  expect tab.is_visible("Review 91 of 110")
  tab.click("Use my own reviews")
  tab.reload()
  expect tab.is_visible("Start with your reviews") and tab.count(css(".example-notice")) == 0
}

test "a shortcut pressed before there's a study saves nothing" {
  tab = open_tab("/")
  tab.press("n")
  tab.reload()
  expect tab.is_visible("Start with your reviews") and tab.count(role(:alert)) == 0
}

test "every screen fits a phone" {
  set_time_limit(120s)
  tab = start_with(launch() + "2,{"9".repeat(40)},{"a".repeat(200)}")
  tab.resize(360, 740)
  read_two(tab)
  compare(tab, after: "9".repeat(40))
  for screen in Screen.all {
    tab.click(role(:tab, screen.label))
    wait(1s)
    expect not tab.overflows_horizontally(css("html"))
  }

  expect not tab.overflows_horizontally(css("[role=tablist]"))
}

test "nothing that's pressed at random breaks the page" {
  set_time_limit(240s)
  tab = start_with(launch())
  read_two(tab)
  for screen in Screen.all {
    tab.reload()
    if tab.count(role(:tab)) > 0 { tab.click(role(:tab, screen.label)) }
    tab.run_random_steps(25)
  }
}

test "a damaged save is reported, and the study that replaces it isn't taken for the example" {
  tab = open_tab("/")
  tab.click("Try an example launch")
  tab.store_file(work_file(tab), "not JSON".bytes)
  tab.reload()
  expect tab.has_text(role(:alert), "couldn't be read")
  tab.paste("Reviews", launch())
  tab.click("Shuffle and deal")
  tab.reload()
  expect tab.is_visible("Review 1 of 60") and tab.count(css(".example-notice")) == 0
}

test "with no room to save, the reader is told and can go on" {
  tab = start_with(launch())
  tab.set_storage_full(true)
  tab.click("Nothing to mark")
  wait(1s)
  expect tab.is_visible("Review 2 of 30") and tab.has_text(role(:alert), "save")
}

import test_tabs { BrowserTab, css, open_tab, role, wait }
import ../steps {
  includes_earlier, launch, mark, only_new, open_backup, open_result, paste_batch, read_two,
  start_with,
}

with test_tabs

test "a later export adds only its new reviews, which are unknown until they're read" {
  set_time_limit(120s)
  tab = start_with(launch())
  read_two(tab)
  paste_batch(tab, launch() + "5,1.0,Lovely art and great music.\n".repeat(100))
  tab.click(only_new())
  expect tab.texts(css(".summary")) == ["200 reviews in 3 groups"]
  tab.click(includes_earlier())
  expect tab.texts(css(".summary")) == ["100 reviews in 1 group"]
  tab.click("Shuffle and deal")

  tab.click("Estimates")
  expect tab.is_visible("Nothing has been read in 2 groups with 110 reviews (55% of all).")
  expect tab.texts(css("tbody .share")) == ["15% + ?", "45% + ?"]
}

test "pasting the same reviews again adds nothing" {
  tab = start_with(launch())
  paste_batch(tab, launch())
  tab.click(includes_earlier())
  expect tab.is_visible("No reviews to deal") and tab.is_disabled("Shuffle and deal")
}

test "a review of several lines is a repeat, whether it came from a file or was pasted" {
  set_time_limit(120s)
  sheet = "stars,version,text\r\n1,1.0,\"Crashes.\r\nAlways.\"\r\n"
  tab = open_tab("/")
  tab.add_file("monday.csv", "text/csv", sheet.bytes)
  tab.drop_files("Reviews", ["monday.csv"])
  for button in ["Shuffle and deal", "Add reviews"] { tab.click(button) }
  tab.paste("Reviews", sheet)
  tab.click(includes_earlier())
  expect tab.texts(css(".summary")) == ["No reviews to deal"]
}

test "starting over asks first, and a backup brings everything back" {
  set_time_limit(120s)
  tab = start_with(launch())
  read_two(tab)
  backup = steps.save_backup(tab)
  steps.start_over(tab, answer: "Cancel")
  expect tab.is_visible("Review 3 of 30")
  steps.start_over(tab)

  // A backup whose group has been made to look larger is refused.
  open_backup(tab, backup.replace("[60,30,10]", "[60,90,10]"))
  expect tab.is_visible("That file isn't a backup from this page.")

  open_backup(tab, backup)
  expect tab.is_visible("Review 3 of 30") and tab.texts(css("aside .share")) == ["30% + ?"]
}

test "two tabs share one study, even when one erases what the other has open" {
  set_time_limit(120s)
  first = start_with(launch())
  second = open_tab("/")
  mark(first, "art", "Lovely", "Praise")
  wait(1s)
  second.click("Next")
  wait(1s)
  expect first.is_visible("Review 2 of 30")
  first.click("Estimates")
  expect first.texts(css("tbody .share")) == ["60% + ?"]

  open_result(first, "ads")
  steps.start_over(second)
  wait(1s)
  expect first.is_visible("Start with your reviews") and first.count(role(:dialog)) == 0
}

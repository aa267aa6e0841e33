import test_tabs { BrowserTab, css, open_tab, role, wait }
import ../steps { launch, mark, open_backup, open_result, read_two, start_with }

with test_tabs

test "starting over asks first, and a backup brings everything back" {
  set_time_limit(120s)
  tab = start_with(launch())
  read_two(tab)
  backup = steps.save_backup(tab)
  steps.start_over(tab, answer: "Cancel")
  expect tab.is_visible("Review 3 of 30")
  steps.start_over(tab)

  // A backup whose group has been made to look larger is refused.
  open_backup(tab, backup.replace("[60,30,10]", "[60,90,10]"))
  expect tab.is_visible("That file isn't a backup from this page.")

  open_backup(tab, backup)
  expect tab.is_visible("Review 3 of 30") and tab.texts(css("aside .share")) == ["30% + ?"]
}

test "two tabs share one study, even when one erases what the other has open" {
  set_time_limit(120s)
  first = start_with(launch())
  second = open_tab("/")
  mark(first, "art", "Lovely", "Praise")
  wait(1s)
  second.click("Next")
  wait(1s)
  expect first.is_visible("Review 2 of 30")
  first.click("Estimates")
  expect first.texts(css("tbody .share")) == ["60% + ?"]

  open_result(first, "ads")
  steps.start_over(second)
  wait(1s)
  expect first.is_visible("Start with your reviews") and first.count(role(:dialog)) == 0
}

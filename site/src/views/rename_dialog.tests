import test_tabs { css, role }
import ../steps { mark, start_with }

with test_tabs

test "a topic can be renamed, and then merged without counting a review twice" {
  set_time_limit(120s)
  tab = start_with("1,1.0,Lag is bad and stutter is worse.\n".repeat(40))
  mark(tab, "Lag", "bad", "Complaint")
  mark(tab, "stutter", "worse", "Complaint")
  for button in [
    "Next", "Nothing to mark", "Estimates", role(:button, "Stutter"), "Rename or merge",
  ] {
    tab.click(button)
  }

  tab.type("New name", " ")
  expect tab.is_disabled("Rename")
  tab.type("New name", "Speed")
  tab.click("Rename")
  expect tab.texts(css("tbody .row-link")) == ["Lag", "Speed"]
  expect tab.texts(css(".detail .theme-tag")) == ["Complaint: Speed"]

  tab.click("Rename or merge")
  tab.type("New name", "lag")
  expect tab.is_enabled("Merge")
  tab.press("enter")
  tab.reload()
  tab.click("Estimates")
  expect tab.texts(css("tbody .row-link")) == ["Lag"] and tab.texts(css("tbody .share")) == ["50%"]
}

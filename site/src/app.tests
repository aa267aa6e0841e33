import test_tabs { css }
import ./steps { launch, mark, start_with }

with test_tabs

test "the reader's place and marks are still there after a reload" {
  tab = start_with(launch())
  tab.click("Nothing to mark")
  mark(tab, "art", "lovely", "Praise")
  tab.reload()
  expect tab.texts(css("h1")) == ["Review 2 of 30"]
  expect tab.texts(css(".marks q")) == ["lovely"]
}

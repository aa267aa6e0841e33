import test_tabs { css }
import ./steps { launch, start_with }

with test_tabs

test "the deal is still there after a reload" {
  tab = start_with(launch())
  tab.reload()
  expect tab.texts(css("h1")) == ["100 reviews in 3 groups"]
}

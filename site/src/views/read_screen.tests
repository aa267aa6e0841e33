import test_tabs { css, role }
import ../steps { launch, mark, start_with, word }

with test_tabs

test "the first cards come from each group in turn, which is then no longer unknown" {
  tab = start_with(launch())
  expect tab.texts(css(".passage")) == ["Lovely art and great music."]
  tab.click("Nothing to mark")
  tab.click("Nothing to mark")
  expect tab.texts(css(".passage")) == ["Far too many ads."]
  expect tab.is_visible("2 of 100 reviews read")
  expect tab.name_of(css(".tile.unknown")) == "3★ on 1.1, 10 reviews: unknown"
}

test "a double click doesn't count a review that nobody saw" {
  tab = start_with(launch())
  tab.double_click("Nothing to mark")
  expect tab.is_visible("1 of 100 reviews read")
}

test "a half-made mark holds the card, and outlasts a look at another screen" {
  tab = start_with(launch())
  tab.click(word("art"))
  tab.click("Groups")
  tab.click(role(:tab, "Read"))
  expect tab.texts(css(".word.ink-draft_feature")) == ["art"] and tab.is_disabled("Nothing to mark")
  tab.click("Clear")
  expect tab.is_enabled("Nothing to mark")
}

test "going back over finished cards counts nothing twice" {
  tab = start_with(launch())
  for move in ["Nothing to mark", "Nothing to mark", "Back", "Back"] { tab.click(move) }
  mark(tab, "music", "great", "Praise")
  for _ in 0..2 { tab.click("Next") }
  expect tab.is_visible("Review 3 of 30") and tab.is_visible("2 of 100 reviews read")
}

test "more can be dealt until every review has been read" {
  set_time_limit(120s)
  tab = start_with("4,1.0,Fine.\n".repeat(32))
  for _ in 0..30 { tab.click("Nothing to mark") }
  expect tab.is_visible("You've read all that was dealt")
  tab.click("Deal 2 more")
  for _ in 0..2 { tab.click("Nothing to mark") }
  expect tab.is_visible("You've read every review")
}

test "shortcuts mark and move, except while a topic is being typed" {
  tab = start_with(launch())
  for text in ["art", "Lovely"] { tab.click(word(text)) }
  tab.type("Topic", "pixel art")
  expect tab.count(css(".marks li")) == 0
  tab.press_in(word("art"), "n")
  expect tab.is_visible("Review 1 of 30")
  tab.press("p")
  expect tab.texts(css(".marks .theme-tag")) == ["Praise: pixel art"]
  for key in ["n", "n", "b", "b"] { tab.press(key) }
  expect tab.is_visible("Review 1 of 30")
  tab.click("Return to my place")
  expect tab.is_visible("Review 3 of 30")
}

test "a key that's held down finishes just one review" {
  key = each("n", "enter")
  tab = start_with(launch())
  tab.focus("Nothing to mark")
  tab.key_down(key)
  for _ in 0..3 { tab.key_repeat(key) }
  tab.key_up(key)
  expect tab.is_visible("1 of 100 reviews read")
}

test "no key finishes a review from another screen, or from inside a menu" {
  tab = start_with(launch())
  tab.click("More")
  for key in ["n", "escape"] { tab.press(key) }
  tab.click("Estimates")
  tab.press("n")
  tab.click(role(:tab, "Read"))
  expect tab.is_visible("0 of 100 reviews read")
}

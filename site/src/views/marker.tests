import test_tabs { BrowserTab, css }
import ../steps { mark, start_with, word }

with test_tabs

fn open_review() -> BrowserTab {
  start_with("2,1.0,The art is just lovely, but it crashes all the time.\n".repeat(3))
}

fn pens(tab: BrowserTab) -> List<Text> { tab.texts(css(".pen span")) }

test "one review can praise the art and condemn the crashes" {
  tab = open_review()
  tab.click(word("art"))
  tab.drag(word("lovely"), word("just"))
  expect pens(tab) == ["art", "just lovely"] and tab.value("Topic") == "Art"
  tab.click("Praise")
  for text in ["crashes", "all", "time"] { tab.click(word(text)) }
  tab.click("Complaint")

  expect tab.texts(css(".marks .praise")) == ["Praise: Art"]
  expect tab.texts(css(".marks .complaint")) == ["Complaint: Crashes"]
  expect tab.texts(css(".word.ink-feature")) == ["art", "crashes"]
  expect tab.texts(css(".word.ink-praise")) == ["just", "lovely"]
  expect tab.texts(css(".word.ink-complaint")) == ["all", "the", "time"]

  tab.click("Remove Art: just lovely")
  expect tab.texts(css(".marks q")) == ["all the time"]
}

test "a mark needs a feature, a judgment and a topic" {
  tab = open_review()
  tab.click(word("art"))
  expect tab.is_disabled("Praise")
  expect tab.is_visible("Now highlight the words that judge it, or press Clear.")
  tab.click(word("lovely"))
  expect tab.is_enabled("Praise")
  tab.type("Topic", "  ")
  expect tab.is_disabled("Praise") and tab.is_visible("Give it a topic, or press Clear.")
}

test "words that were filed under a topic are filed there next time" {
  tab = open_review()
  mark(tab, "crashes", "time", "Complaint", topic: "Stability")
  tab.click("Next")
  tab.click(word("crashes"))
  expect tab.value("Topic") == "Stability"
}

test "a drag counts wherever it's let go, and stops there" {
  tab = open_review()
  tab.hover(word("The"))
  tab.pointer_down()
  tab.hover(word("art"))
  tab.hover(css("h1"))
  tab.pointer_up()
  expect pens(tab)[0].starts_with("The art")
  tab.hover(word("time"))
  expect tab.count(css(".ink-draft_judgment")) == 0
}

test "a review can be marked with the keyboard, or with a finger" {
  tab = open_review()
  tab.press_in(word("The"), "right")
  for key in ["enter", "right", "right", "right", "space", "left", "space"] { tab.press(key) }
  expect pens(tab) == ["art", "just lovely"]
  tab.click("Clear")
  for text in ["crashes", "all", "time"] { tab.tap(word(text)) }
  expect pens(tab) == ["crashes", "all the time"]
}

test "the same mark made twice is kept once" {
  tab = open_review()
  for _ in 0..2 { mark(tab, "art", "lovely", "Praise") }
  expect tab.count(css(".marks li")) == 1
}

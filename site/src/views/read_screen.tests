import test_tabs { BrowserTab, css, open_tab, role, wait }
import ../steps { add_batch, ads, launch, mark, open_backup, open_result, start_with, word }

with test_tabs

test "the first cards come from each group in turn, which is then no longer unknown" {
  tab = start_with(launch())
  expect tab.texts(css(".passage")) == ["Lovely art and great music."]
  tab.click("Nothing to mark")
  tab.click("Nothing to mark")
  expect tab.texts(css(".passage")) == ["Far too many ads."]
  expect tab.is_visible("2 of 100 reviews read")
  expect tab.name_of(css(".tile.unknown")) == "3★ on 1.1, 10 reviews: unknown"
}

test "a double click doesn't count a review that nobody saw" {
  tab = start_with(launch())
  tab.double_click("Nothing to mark")
  expect tab.is_visible("1 of 100 reviews read")
}

test "a half-made mark holds the card, and outlasts a look at another screen" {
  tab = start_with(launch())
  tab.click(word("art"))
  tab.click("Groups")
  tab.click(role(:tab, "Read"))
  expect tab.texts(css(".word.ink-draft_feature")) == ["art"] and tab.is_disabled("Nothing to mark")
  tab.click("Clear")
  expect tab.is_enabled("Nothing to mark")
}

test "the hint follows a mark that begins with its judgment, and a card that's counted" {
  tab = start_with(ads(2))
  for target in ["Judgment pen", word("endless")] { tab.click(target) }
  expect tab.is_visible("Now highlight the feature, or press Clear.")
  tab.click(word("ads"))
  expect tab.is_visible("Finish this mark with Praise or Complaint, or press Clear.")
  for button in ["Complaint", "Next", "Back"] { tab.click(button) }
  expect tab.texts(css("footer [role=status]"))
    == ["This one is counted, so changes count at once. Return to my place"]
}

test "the top complaints are the first five once a card is finished, with ties by name" {
  set_time_limit(120s)
  tab = start_with(ads(1))
  for topic in ["F", "E", "D", "C", "B", "A"] {
    mark(tab, "ads", "endless", "Complaint", topic: topic)
  }

  mark(tab, "ads", "endless", "Praise", topic: "Good")
  expect tab.is_visible("They'll appear here as you finish reviews.")
  tab.click("Next")
  expect tab.texts(css("aside .bars li")) == ["A", "B", "C", "D", "E"].map(it => "{it} 100% exact")
}

test "going back over finished cards counts nothing twice" {
  tab = start_with(launch())
  for move in ["Nothing to mark", "Nothing to mark", "Back", "Back"] { tab.click(move) }
  mark(tab, "music", "great", "Praise")
  for _ in 0..2 { tab.click("Next") }
  expect tab.is_visible("Review 3 of 30") and tab.is_visible("2 of 100 reviews read")
}

test "more can be dealt until every review has been read" {
  set_time_limit(120s)
  tab = start_with("4,1.0,Fine.\n".repeat(32))
  for _ in 0..30 { tab.click("Nothing to mark") }
  expect tab.is_visible("You've read all that was dealt")
  tab.click("Deal 2 more")
  for _ in 0..2 { tab.click("Nothing to mark") }
  expect tab.is_visible("You've read every review")
}

test "shortcuts mark and move, except while a topic is being typed" {
  tab = start_with(launch())
  for text in ["art", "Lovely"] { tab.click(word(text)) }
  tab.type("Topic", "pixel art")
  expect tab.count(css(".marks li")) == 0
  tab.press_in(word("art"), "n")
  expect tab.is_visible("Review 1 of 30")
  tab.press("p")
  expect tab.texts(css(".marks .theme-tag")) == ["Praise: pixel art"]
  for key in ["n", "n", "b", "b"] { tab.press(key) }
  expect tab.is_visible("Review 1 of 30")
  tab.click("Return to my place")
  expect tab.is_visible("Review 3 of 30")
}

test "a key that's held down finishes just one review" {
  key = each("n", "enter")
  tab = start_with(launch())
  tab.focus("Nothing to mark")
  tab.key_down(key)
  for _ in 0..3 { tab.key_repeat(key) }
  tab.key_up(key)
  expect tab.is_visible("1 of 100 reviews read")
}

test "no key finishes a review from another screen, or from inside a menu" {
  tab = start_with(launch())
  tab.click("More")
  for key in ["n", "escape"] { tab.press(key) }
  tab.click("Estimates")
  tab.press("n")
  tab.click(role(:tab, "Read"))
  expect tab.is_visible("0 of 100 reviews read")
}

const same_way = "Mark it the same way"

// Marks the first card by hand, and finishes it.
fn after_one_ad(count: Size) -> BrowserTab {
  tab = start_with(ads(count))
  mark(tab, "ads", "endless", "Complaint")
  tab.click("Next")
  tab
}

fn offered(tab: BrowserTab) -> List<Text> {
  themes = tab.texts(css(".offer .theme-tag"))
  expect tab.is_visible(same_way) == not themes.is_empty()
  themes
}

fn marked(tab: BrowserTab) -> List<Text> { tab.texts(css(".marks .theme-tag")) }

// Returns the rows of Estimates, and goes back to the card.
fn estimates(tab: BrowserTab) -> List<Text> {
  tab.click(role(:tab, "Estimates"))
  rows = tab.texts(css("tbody tr"))
  tab.click(role(:tab, "Read"))
  rows
}

test "one press marks a repeated review, and doesn't finish it" {
  set_time_limit(120s)
  tab = start_with(ads(4))
  expect offered(tab) == []
  mark(tab, "ads", "endless", "Complaint")
  tab.click("Next")
  expect offered(tab) == ["Complaint: Ads"] and marked(tab) == []

  tab.click(same_way)
  expect tab.is_focused(css(".passage"))
  for _ in 0..2 {
    expect marked(tab) == ["Complaint: Ads"] and offered(tab) == []
    expect tab.texts(css(".word.ink-feature")) == ["ads"]
    expect tab.texts(css(".word.ink-complaint")) == ["endless"]
    expect tab.is_visible("Review 2 of 4") and tab.is_visible("1 of 4 reviews read")
    tab.reload()
  }

  for key in ["n", "s", "n", "s", "n", "s"] { tab.press(key) }
  expect estimates(tab) == ["Ads 100% exact 4 of 4"]
}

test "a card that was left blank stops no offer, and can take one later" {
  set_time_limit(120s)
  tab = after_one_ad(4)
  tab.click("Nothing to mark")
  for _ in 0..2 {
    expect offered(tab) == ["Complaint: Ads"]
    for button in [same_way, "Next"] { tab.click(button) }
  }

  expect estimates(tab) == ["Ads 75% exact 3 of 4"]
  for button in ["Back", "Back", "Back", same_way] { tab.click(button) }
  expect tab.is_visible("Review 2 of 4") and estimates(tab) == ["Ads 100% exact 4 of 4"]
}

test "copied marks are the card's own" {
  set_time_limit(120s)
  tab = start_with("3,1.0,The art is gorgeous but the ads are endless\n".repeat(2))
  mark(tab, "art", "gorgeous", "Praise")
  mark(tab, "ads", "endless", "Complaint")
  tab.click("Next")
  expect offered(tab) == ["Praise: Art", "Complaint: Ads"]
  tab.click(same_way)
  expect marked(tab) == ["Praise: Art", "Complaint: Ads"]
  for button in ["Remove Art: gorgeous", "Next"] { tab.click(button) }
  expect estimates(tab) == ["Ads 100% exact 2 of 2", "Art 50% exact 1 of 2"]
  for _ in 0..2 { tab.click("Back") }
  expect marked(tab) == ["Praise: Art", "Complaint: Ads"]
}

test "the stars, version and batch needn't match, but capitals and punctuation must" {
  set_time_limit(120s)
  text = each("The ads are endless", "The ads are endless!", "the ads are endless")
  expected: List<Text> = if text == "The ads are endless" { ["Complaint: Ads"] } else { [] }
  tab = after_one_ad(1)
  add_batch(tab, "2,1.1,{text}")
  expect tab.texts(css(".passage")) == [text] and offered(tab) == expected
  tab.press("s")
  expect marked(tab) == expected
}

test "a text that was filed in two ways has no offer, until the topics are merged" {
  set_time_limit(120s)
  tab = after_one_ad(3)
  mark(tab, "ads", "endless", "Complaint", topic: "Pop-ups")
  tab.click("Next")
  tab.press("s")
  expect offered(tab) == [] and marked(tab) == []

  for button in ["Estimates", role(:button, "Pop-ups"), "Rename or merge"] { tab.click(button) }
  tab.type("New name", "Ads")
  tab.press("enter")
  tab.click(role(:tab, "Read"))
  expect offered(tab) == ["Complaint: Ads"]
}

test "a half-made mark holds the offer back, and a mark that was removed isn't offered" {
  set_time_limit(120s)
  tab = after_one_ad(2)
  tab.click(word("ads"))
  tab.press("s")
  expect marked(tab) == [] and tab.is_disabled(same_way)
  expect tab.texts(css(".word.ink-draft_feature")) == ["ads"]
  tab.click("Clear")
  expect tab.is_enabled(same_way)
  for button in ["Back", "Remove Ads: endless", "Return to my place"] { tab.click(button) }
  expect tab.is_visible("Review 2 of 2") and offered(tab) == []
}

test "S is listed under Keys, and does nothing in a field or on another screen" {
  set_time_limit(120s)
  tab = after_one_ad(2)
  tab.click("Keys")
  row = tab.texts(css("dt")).find(same_way) else panic("it's listed")
  expect tab.texts(css("dd"))[row] == "S"
  tab.press("escape")
  tab.press_in("Topic", "s")
  tab.click(role(:tab, "Estimates"))
  tab.press("s")
  tab.click(role(:tab, "Read"))
  expect marked(tab) == [] and offered(tab) == ["Complaint: Ads"]
}

test "a search result is offered nothing, and its marks aren't offered to a card" {
  set_time_limit(120s)
  tab = after_one_ad(2)
  open_result(tab, "ads")
  tab.press("s")
  expect offered(tab) == [] and marked(tab) == []
  mark(tab, "The", "are", "Praise")
  for button in ["Done", role(:tab, "Read")] { tab.click(button) }
  expect marked(tab) == [] and offered(tab) == ["Complaint: Ads"]
}

test "an offer follows what another tab does, and two tabs that take it add one mark" {
  set_time_limit(120s)
  (tab, other) = (after_one_ad(2), open_tab("/"))
  for it in [tab, other] { it.press("s") }
  wait(1s)
  expect marked(tab) == ["Complaint: Ads"] and marked(other) == ["Complaint: Ads"]
  other.click("Remove Ads: endless")
  wait(1s)
  expect offered(tab) == ["Complaint: Ads"]
  for button in ["Back", "Remove Ads: endless"] { other.click(button) }
  wait(1s)
  tab.press("s")
  expect offered(tab) == [] and marked(tab) == []
}

// An earlier build wrote this, once the first of two ads had been marked and finished.
const older_backup = `{"decks":{"grouping":"version_and_stars","groups":[{"label":{"batch":1,"version":"1.0","stars":1},"deck":[{"stars":1,"version":"1.0","text":"The ads are endless"},{"stars":1,"version":"1.0","text":"The ads are endless"}]}]},"work":{"sample":{"sizes":[2],"cards":[{"place":{"group":0,"depth":0},"marks":[{"theme":{"topic":"Ads","verdict":"complaint"},"feature":{"start":4,"end":7},"judgment":{"start":12,"end":19}}]},{"place":{"group":0,"depth":1},"marks":[]}],"read_count":1},"clippings":[],"sides":{}}}`

test "marks that were saved before there were offers are offered" {
  tab = open_tab("/")
  open_backup(tab, older_backup)
  tab.reload()
  expect tab.is_visible("Review 2 of 2") and offered(tab) == ["Complaint: Ads"]
}

test "an offer fits a phone, even with a long topic" {
  set_time_limit(120s)
  tab = start_with(ads(2))
  tab.resize(360, 740)
  mark(tab, "ads", "endless", "Complaint", topic: "W".repeat(60))
  tab.click("Next")
  expect offered(tab) == ["Complaint: {"W".repeat(60)}"]
  expect not tab.overflows_horizontally(css("html"))
    and not tab.overflows_horizontally(css(".offer"))
  tab.tap(same_way)
  expect marked(tab).size == 1
}

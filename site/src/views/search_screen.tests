import test_tabs { BrowserTab, css, role, wait }
import ../rules/groups { Grouping, Review, shuffled_groups }
import ../steps { launch, mark, open_result, read_two, start_with, word }

with test_tabs

test "a search looks through every review, dealt or not, and shows where it matched" {
  tab = start_with(launch())
  tab.click("Search")
  tab.type("Search the reviews", "ADS far")
  wait(1s)
  expect tab.texts(css(".result")) == List.filled(10, "Far too many ads.")
  expect tab.texts(css("tbody tr:first-child mark")) == ["Far", "ads"]
}

test "the search screen doesn't open on the cards that are dealt next" {
  tab = start_with(List.filled_by(200, number => "3,1.0,Number{number}").join("\n"))
  var dealt = List<Text>()
  for _ in 0..3 {
    dealt += tab.texts(css(".passage"))
    tab.click("Nothing to mark")
  }

  tab.click("Search")
  expect dealt.size == 3 and tab.texts(css(".result"))[..3] != dealt
}

// Each number is a review. With so few of each part, many share a group or their text.
test "what's listed says nothing about the shuffle" (numbers: List<u8>, grouping: Grouping) {
  reviews = numbers.map(n => Review { stars: n % 2 + 1, version: "1.{n % 3}", text: "No{n % 5}" })
  listings = [1, 2, 3].map(seed => {
    groups = shuffled_groups(reviews, grouping, 1, seed)
    rows = rows_of(groups)
    expect rows.all(row => groups[row.place.group].deck[row.place.depth].text == row.text)
    expect Set.of(rows.map(row => row.place)).size == reviews.size
    rows.map(row => (row.text, row.stars, row.version))
  })

  expect listings.all(listing => listing == listings[0])
}

test "marking search results changes no estimate, and leaves an unknown group unknown" {
  set_time_limit(120s)
  tab = start_with(launch())
  read_two(tab)
  tab.click("Estimates")
  before = tab.texts(css("tbody tr, .unknown-notice"))

  open_result(tab, "ads")
  mark(tab, "ads", "many", "Complaint")
  tab.click("Done")
  open_result(tab, "music")
  mark(tab, "music", "great", "Praise")
  tab.click("Done")

  tab.click("Estimates")
  expect before.size == 3 and tab.texts(css("tbody tr, .unknown-notice")) == before
}

test "a review that was marked after a search is dealt unmarked" {
  tab = start_with("1,1.0,Far too many ads.")
  open_result(tab, "ads")
  mark(tab, "ads", "many", "Complaint")
  tab.click("Done")
  tab.click(role(:tab, "Read"))
  expect tab.count(css(".marks li")) == 0
  tab.click("Nothing to mark")
  tab.click("Estimates")
  expect tab.is_visible("Nothing to estimate yet")
}

test "quoted reviews can be found again after a reload" {
  tab = start_with(launch())
  open_result(tab, "ads")
  mark(tab, "ads", "many", "Complaint")
  tab.reload()
  tab.click("Search")
  tab.click("Only those I've quoted")
  expect tab.texts(css(".result")) == ["Far too many ads."]
  expect tab.texts(css(".quoted")) == ["Complaint: Ads"]
}

test "the marking keys act on the result that's open, and not on the sample's card" {
  tab = start_with(launch())
  open_result(tab, "ads")
  for text in ["ads", "many"] { tab.click(word(text)) }
  for key in ["c", "n", "escape"] { tab.press(key) }
  expect tab.texts(css(".quoted")) == ["Complaint: Ads"]
  tab.click(role(:tab, "Read"))
  expect tab.is_visible("Review 1 of 30") and tab.count(css(".marks li")) == 0
}

// Files the word "game" under "Freezes" on the second review, and goes back to the first one's
// card.
fn file_game_under_freezes() -> BrowserTab {
  tab = start_with("1,1.0,This game is slow.\n".repeat(2))
  for target in [role(:tab, "Search"), css("tbody tr:last-child .result")] { tab.click(target) }
  mark(tab, "game", "slow", "Complaint", topic: "Freezes")
  for button in ["Done", role(:tab, "Read")] { tab.click(button) }
  tab
}

test "how a search result was filed doesn't change where a card's mark is counted" {
  set_time_limit(120s)
  tab = file_game_under_freezes()
  mark(tab, "game", "slow", "Complaint")
  tab.click("Next")
  tab.press_in("Topic", "down")
  expect tab.texts(css("[role=listbox] [role=option]")) == ["Game"]
  tab.press("escape")

  tab.click("Estimates")
  expect tab.texts(css("tbody .row-link")) == ["Game"]
  tab.click("Rename or merge")
  tab.type("New name", "FREEZES")
  tab.click("Rename")
  expect tab.texts(css("tbody .row-link")) == ["FREEZES"]
}

test "a search's quote joins the sample's topic, though the card spelled it in another case" {
  set_time_limit(120s)
  tab = file_game_under_freezes()
  mark(tab, "game", "slow", "Complaint", topic: "freezes")
  for button in ["Next", "Report"] { tab.click(button) }
  expect tab.texts(css("h3")) == ["freezes"] and tab.is_visible("Found by search")
}

test "a search result is offered the topics of both the sample and earlier searches" {
  set_time_limit(120s)
  tab = file_game_under_freezes()
  mark(tab, "This", "slow", "Complaint")
  open_result(tab, "slow")
  tab.press_in("Topic", "down")
  expect tab.texts(css("[role=listbox] [role=option]")) == ["Freezes", "This"]
  tab.click(word("game"))
  expect tab.value("Topic") == "Freezes"
}

import test_tabs { BrowserTab, css, open_tab, role, wait }
import ../steps {
  add_batch, ads, arts, compare, crashes, downloaded, mark, open_backup, read_cards, read_small,
  save_backup, start_with,
}

with test_tabs

fn rows(tab: BrowserTab) -> List<Text> { tab.texts(css(".changes tbody tr")) }

const small_rows: List<Text> = [
  "Crashes 40% exact 10% exact −30 exact Less common",
  "Art 60% exact 90% exact +30 exact More common",
]

test "two versions that were read in full have exact changes, which turn around with the sides" {
  set_time_limit(240s)
  tab = read_small()
  tab.click("Compare")
  expect tab.is_checked("1.0 in Neither") and tab.is_checked("1.1 in Neither")
  compare(tab)
  expect rows(tab) == small_rows
  expect tab.texts(css(".lineup"))
    == ["Before: 1.0 10 of 10 reviews read.", "After: 1.1 10 of 10 reviews read."]
  expect tab.is_visible(
    "Different players reviewed each version, so a change doesn't prove its cause."
  )

  for choice in ["1.0 in After", "1.1 in Before"] { tab.click(choice) }
  expect rows(tab) == [
    "Crashes 10% exact 40% exact +30 exact More common",
    "Art 90% exact 60% exact −30 exact Less common",
  ]

  tab.click("1.1 in Neither")
  expect rows(tab) == [] and tab.is_visible("Put at least one version in Before, and one in After.")
}

test "the sides are still there after a reload, in another tab, and from a backup" {
  set_time_limit(240s)
  tab = read_small()
  other = open_tab("/")
  other.click("Compare")
  compare(tab)
  tab.reload()
  tab.click("Compare")
  backup = save_backup(tab)
  wait(1s)
  expect rows(tab) == small_rows and rows(other) == small_rows
  expect rows(opened_from(backup)) == small_rows
}

fn opened_from(backup: Str) -> BrowserTab {
  phone = open_tab("/", browser: "phone")
  open_backup(phone, backup)
  phone.click("Compare")
  phone
}

fn overall_crashes(tab: BrowserTab) -> List<Text> {
  tab.click("Estimates")
  shares = tab.texts(css(".ranking.complaint .share"))
  tab.click("Compare")
  shares
}

test "a new version starts in neither, and joining a side changes no estimate" {
  set_time_limit(240s)
  tab = read_small()
  compare(tab)
  add_batch(tab, crashes(10, "v1.0"))
  read_cards(tab, 10)
  expect overall_crashes(tab) == ["50%"]
  expect tab.is_checked("v1.0 in Neither") and rows(tab) == small_rows
  tab.click("v1.0 in Before")
  expect rows(tab)[0] == "Crashes 70% exact 10% exact −60 exact Less common"
  expect overall_crashes(tab) == ["50%"]
}

test "a later batch joins its version's side, and is unknown until it's read" {
  set_time_limit(240s)
  tab = read_small()
  compare(tab)
  add_batch(tab, "3,1.1,Fine\n".repeat(10))
  expect rows(tab)[0] == "Crashes 40% exact 5% + ? 5–55% −35 ? −35 to +15 Can't tell yet"
  expect tab.texts(css(".lineup"))[1]
    == "After: 1.1 10 of 20 reviews read. Unknown: 10 reviews, in 3★ on 1.1 (batch 2)."

  read_cards(tab, 10)
  tab.click("Compare")
  expect tab.count(css(".caveat")) == 0
    and rows(tab) == [
      "Crashes 40% exact 5% exact −35 exact Less common",
      "Art 60% exact 45% exact −15 exact Less common",
    ]
}

test "a side with nothing read is unknown, and so is each result" {
  set_time_limit(240s)
  tab = read_small()
  add_batch(tab, "3,1.2,Fine\n".repeat(10))
  compare(tab, after: "1.2")
  expect rows(tab) == ["Crashes 40% exact Unknown Unknown", "Art 60% exact Unknown Unknown"]
}

test "a version that arrives between two others leaves their choices as they were" {
  set_time_limit(120s)
  tab = start_with(crashes(2, "1.0") + crashes(2, "1.2"))
  compare(tab, after: "1.2")
  add_batch(tab, crashes(2, "1.1") + crashes(2, ""))
  expect ["No version in Neither", "1.0 in Before", "1.1 in Neither", "1.2 in After"].all(
    it => tab.is_checked(it)
  )
  tab.click("No version in Before")
  expect tab.is_visible("Before: No version, 1.0") and tab.is_visible("Nothing to compare yet")
}

test "a change can be told before the sides' ranges part" {
  set_time_limit(480s)
  (cards, expected) = each(
    (60, "Crashes 50% 33–67% 20% 7–42% −30 −51 to −3 Less common"),
    (30, "Crashes 50% 27–73% 20% 4–53% −30 −58 to +10 Can't tell yet"),
  )

  pasted = crashes(300, "1.0") + arts(300, "1.0") + crashes(80, "1.1") + arts(320, "1.1")
  tab = start_with(pasted, cards: cards)
  read_cards(tab, cards)
  compare(tab)
  expect rows(tab)[0] == expected
}

// Returns the version of each quote that a row shows, for each side.
fn quoted(tab: BrowserTab, topic: Str) -> List<List<Text>> {
  tab.click(role(:button, topic))
  var versions = List<List<Text>>()
  for side in ["before", "after"] {
    versions.push(
      tab.texts(css(".quotes-{side} figcaption")).map(it => "{it.replace("★", "").trim()}")
    )
  }

  tab.click("Close")
  versions
}

test "a row shows no more than two quotes from each side" {
  set_time_limit(120s)
  tab = start_with(
    List.filled_by(6, n => "1,1.{n % 2},The crashes are constant on level {n}").join("\n")
  )
  read_cards(tab, 6)
  compare(tab)
  expect quoted(tab, "Crashes") == [["1.0", "1.0"], ["1.1", "1.1"]]
}

test "the smallest comparison says what each side lacks, and names its exports" {
  set_time_limit(120s)
  tab = start_with(ads(2) + "5,1.1,Lovely art")
  mark(tab, "ads", "endless", "Complaint")
  tab.click("Next")
  compare(tab)
  expect tab.has_text(css(".changes.praise"), "None on either side so far.")
  tab.click(role(:button, "Ads"))
  expect tab.texts(css(".quotes-after p")) == ["Nothing has been read on this side."]

  for button in ["Close", role(:tab, "Read"), "Nothing to mark", "Compare"] { tab.click(button) }
  expect tab.texts(css(".lineups [role=status]")) == ["1 card is waiting. Keep reading"]
  expect tab.texts(css(".changes.complaint tbody tr"))
    == ["Ads 100% 50–100% 0% exact −100 −100 to −50 Less common"]
  tab.click(role(:button, "Ads"))
  expect tab.texts(css(".quotes-after p")) == ["None of this side's finished cards has it."]

  tab.click("Close")
  for kind in ["Markdown", "CSV", "comparison CSV"] { _ = downloaded(tab, kind) }
  _ = save_backup(tab)
  expect tab.downloads().map(file => file.name)
    == ["review-report.md", "review-quotes.csv", "review-comparison.csv", "review-study.json"]
}

test "half a point is rounded away from zero, and a search changes no row or quote" {
  set_time_limit(240s)
  tab = start_with(crashes(1, "1.0") + arts(7, "1.0") + arts(8, "1.1"))
  read_cards(tab, 16)
  compare(tab)
  expect rows(tab) == [
    "Crashes 13% exact 0% exact −13 exact Less common",
    "Art 88% exact 100% exact +13 exact More common",
  ]
  expect quoted(tab, "Crashes") == [["1.0"], []]

  shown = tab.texts(css("main"))
  tab.click("Search")
  expect tab.has_text(css("tbody tr:last-child"), "1.1")
  tab.click(css("tbody tr:last-child .result"))
  for topic in ["Crashes", "Ads"] { mark(tab, "art", "gorgeous", "Complaint", topic: topic) }
  tab.click("Done")
  expect tab.texts(css(".quoted .theme-tag")) == ["Complaint: Crashes", "Complaint: Ads"]
  tab.click("Compare")
  expect tab.texts(css("main")) == shown and quoted(tab, "Crashes") == [["1.0"], []]
  expect quoted(tab, "Art") == [["1.0"], ["1.1"]]
}

test "equal shares of sides of different sizes are no change" {
  set_time_limit(240s)
  tab = start_with(crashes(1, "1.0") + arts(7, "1.0") + crashes(2, "1.1") + arts(14, "1.1"))
  read_cards(tab, 24)
  compare(tab)
  expect rows(tab) == [
    "Crashes 13% exact 13% exact 0 exact No change",
    "Art 88% exact 88% exact 0 exact No change",
  ]
}

test "with one version, or with groups by stars alone, the screen says why it can't compare" {
  (grouping, second, reason) = each(
    ("Version and stars", "1.0", "There's only one version"),
    ("Stars only", "1.1", "Comparing needs groups by version"),
  )

  tab = open_tab("/")
  tab.paste("Reviews", crashes(4, "1.0") + arts(6, "1.0") + crashes(1, second) + arts(9, second))
  tab.type("Group by", grouping)
  for button in ["Shuffle and deal", "Compare"] { tab.click(button) }
  expect tab.is_visible(reason) and tab.count(css("main input, main button")) == 0
}

// This writes what the page saved for `read_small`, before it had sides.
fn older_backup() -> Text {
  var groups = List<Text>(), cards = List<Text>()
  for group, (size, stars, version) in [
    (4, 1, "1.0"), (6, 5, "1.0"), (1, 1, "1.1"), (9, 5, "1.1"),
  ] {
    (text, mark) = if stars == 1 {
      (
        "The crashes are constant",
        `{"theme":{"topic":"Crashes","verdict":"complaint"},"feature":{"start":4,"end":11},"judgment":{"start":16,"end":24}}`,
      )
    } else {
      (
        "The art is gorgeous",
        `{"theme":{"topic":"Art","verdict":"praise"},"feature":{"start":4,"end":7},"judgment":{"start":11,"end":19}}`,
      )
    }

    deck = List.filled(size, "\{\"stars\":{stars},\"version\":\"{version}\",\"text\":\"{text}\"}")
      .join(",")
    groups.push(
      "\{\"label\":\{\"batch\":1,\"version\":\"{version}\",\"stars\":{stars}},\"deck\":[{deck}]}"
    )
    for depth in 0..size {
      cards.push("\{\"place\":\{\"group\":{group},\"depth\":{depth}},\"marks\":[{mark}]}")
    }
  }

  `{"decks":{"grouping":"version_and_stars","groups":[`
    + groups.join(",")
    + `]},"work":{"sample":{"sizes":[4,6,1,9],"cards":[`
    + cards.join(",")
    + `],"read_count":20},"clippings":[]}}`
}

test "an older backup opens with the same figures, and its versions in neither" {
  set_time_limit(120s)
  tab = opened_from(older_backup())
  expect overall_crashes(tab) == ["25%"]
  expect tab.is_checked("1.0 in Neither") and tab.is_checked("1.1 in Neither")
}

test "the example compares its launch with its first patch" {
  set_time_limit(120s)
  tab = open_tab("/")
  for button in ["Try an example launch", "Compare"] { tab.click(button) }
  expect tab.texts(css(".lineup h2")) == ["Before: 1.0.0", "After: 1.0.1"]
  expect tab.is_checked("1.0.2 in Neither") and rows(tab).size > 5
}

test "a change is drawn where its figures say, around a line at zero" {
  set_time_limit(120s)
  tab = start_with(crashes(1, "1.0") + arts(4, "1.0") + arts(1, "1.1"))
  read_cards(tab, 6)
  add_batch(tab, "3,1.1,Fine")
  compare(tab)
  wait(1s)
  expect rows(tab)[0] == "Crashes 20% exact 0% + ? 0–50% −20 ? −20 to +30 Can't tell yet"

  // Art's range is −30 to +20, so the axis runs from −30 to +30.
  track = tab.bounding_box(css(".changes.complaint .track"))
  for (part, along, points) in [
    (".zero", 0.5, 0.0), (".likely", 0.5, -20.0), (".unknown-part", 0.0, -20.0),
    (".unknown-part", 1.0, 30.0),
  ] {
    box = tab.bounding_box(css(".changes.complaint {part}"))
    expect (60.0 * (box.x + along * box.width - track.x) / track.width - 30.0).is_near(points, 0.5)
  }
}

// Returns how many cards each group has after a reload, from the oldest version to the newest.
fn dealt(tab: BrowserTab) -> List<Text> {
  tab.reload()
  tab.click("Groups")
  counts = tab.texts(css("tbody tr > :nth-child(4)"))
  tab.click("Compare")
  counts
}

test "a deal for the comparison goes to the side with fewer cards" {
  set_time_limit(120s)
  tab = start_with(crashes(900, "1.0") + crashes(100, "1.1") + crashes(200, "0.9"))
  expect dealt(tab) == ["5", "22", "3"] and not tab.is_visible("Deal 20 more for this comparison")
  compare(tab)
  tab.click("Deal 20 more for this comparison")
  expect dealt(tab) == ["5", "22", "23"]
  tab.click("Deal 20 more for this comparison")
  expect dealt(tab) == ["5", "32", "33"] and tab.has_text(css(".lineups"), "70 cards are waiting.")
  tab.click("Keep reading")
  expect tab.is_visible("Review 1 of 70")
}

test "once one side has run out, a deal goes to the other" {
  set_time_limit(120s)
  tab = start_with(crashes(900, "1.0") + crashes(5, "1.1") + crashes(200, "0.9"))
  expect dealt(tab) == ["6", "23", "1"]
  compare(tab)
  tab.click("Deal 20 more for this comparison")
  expect dealt(tab) == ["6", "39", "5"]
}

test "a deal offers only what the two sides have left" {
  set_time_limit(120s)
  tab = start_with(crashes(14, "1.0") + crashes(14, "1.1") + crashes(14, "0.9"))
  compare(tab)
  tab.click("Deal 8 more for this comparison")
  expect dealt(tab) == ["10", "14", "14"] and tab.is_visible("Both sides are all dealt.")
}

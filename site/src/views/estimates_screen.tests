// The ranges here were worked out by a separate program.
import test_tabs { BrowserTab, css, open_tab, role, wait }
import ../steps { launch, mark, read_two, start_with }

with test_tabs

// Reads four cards, of which two are from the group of 60 and one from each of the others.
fn read_four() -> BrowserTab {
  tab = start_with(launch())
  read_two(tab)
  for _ in 0..2 { tab.click("Nothing to mark") }
  tab.click("Estimates")
  tab
}

test "with nothing read, everything is unknown and nothing is estimated" {
  tab = start_with(launch())
  mark(tab, "art", "Lovely", "Praise")
  tab.click("Estimates")
  expect tab.is_visible("Nothing to estimate yet")
  expect tab.is_visible("Nothing has been read in 3 groups with 100 reviews (100% of all).")
}

test "an unknown group adds nothing to a share, and all of itself to the range" {
  tab = start_with(launch())
  read_two(tab)
  expect tab.texts(css("aside .bars li")) == ["Crashes 30% + ? 1–97%"]
  tab.click("Estimates")
  expect tab.is_visible("Nothing has been read in 1 group with 10 reviews (10% of all).")
  expect tab.texts(css("tbody tr"))
    == ["Crashes 30% + ? 1–97% 1 of 2", "Art 90% + ? 15–100% 2 of 2"]
  expect tab.texts(css(".headline"))
    == ["About 30 reviews out of 100, plus any among the 10 unknown"]
  expect tab.texts(css(".detail .bars li"))[1] == "1.1 Unknown"

  // The stripes take up the unknown tenth of an axis that ends at 100%.
  stripes = tab.bounding_box(css(".ranking.complaint .unknown-part"))
  expect (stripes.width / tab.bounding_box(css(".ranking.complaint .track")).width).is_near(
    0.1,
    0.01,
  )
}

test "shares are weighted by group, and a review that complains twice counts once" {
  tab = read_four()
  expect tab.count(css(".unknown-notice")) == 0
  expect tab.texts(css("tbody tr")) == ["Crashes 30% 1–83% 1 of 4", "Art 60% 11–96% 2 of 4"]
  expect tab.texts(css(".detail .bars li")) == ["1.0 33% 1–88%", "1.1 0% 0–90%"]
  expect tab.texts(css("blockquote")) == ["The art is lovely, but it crashes all the time. …"]
  expect tab.texts(css("blockquote .named")) == ["crashes"]
    and tab.texts(css("blockquote .judged")) == ["time"]
  tab.click("Groups")
  expect tab.texts(css("tbody tr"))[1] == "5★ on 1.0 60 60% 18 2 30.0 Deal 5 more"
  expect tab.count(css(".tile:nth-child(2) i")) == 18
    and tab.count(css(".tile:nth-child(2) i.read")) == 2
}

test "the bars and the tiles are drawn where the figures say" {
  tab = read_four()
  tab.click(role(:button, "Art"))
  wait(1s)
  [track, range, dot] = [".track", ".range", ".likely"].map(
    part => tab.bounding_box(css(".ranking.praise {part}"))
  ) else panic("there are three parts")
  expect ((dot.x + dot.width / 2.0 - track.x) / track.width).is_near(0.60, 0.01)
  expect ((range.x - track.x) / track.width).is_near(0.11, 0.01)
  expect ((range.x + range.width - track.x) / track.width).is_near(0.954, 0.01)

  tile = role(:img, "5★ on 1.0, 60 reviews: 1 of 2")
  expect (
    tab.bounding_box(css(".tile:nth-child(2) .fill")).height / tab.bounding_box(tile).height
  ).is_near(0.5, 0.02)
  expect tab.has_text(
    css(".detail"),
    "the share of a group's finished cards that have this praise.",
  )
}

test "a mark that's removed from a finished card stops counting" {
  tab = start_with(launch())
  read_two(tab)
  tab.click("Back")
  tab.click("Remove Crashes: time")
  expect tab.texts(css("aside .share")) == ["30% + ?"]
  tab.click("Remove Crashes: ruin")
  expect tab.texts(css("aside .share")) == []
}

test "reading everything gives an exact count" {
  tab = start_with("1,1.0,Bad ads.\n5,1.0,Fine.\n5,1.0,Fine.")
  tab.click("Nothing to mark")
  mark(tab, "ads", "Bad", "Complaint")
  for button in ["Next", "Nothing to mark", "See the estimates"] { tab.click(button) }
  expect tab.texts(css(".complaint tbody tr")) == ["Ads 33% exact 1 of 3"]
  expect tab.texts(css(".headline")) == ["Exactly 1 review out of 3"]
}

test "the example can reveal its true shares" {
  tab = open_tab("/")
  for button in ["Try an example launch", "Estimates"] { tab.click(button) }
  expect tab.count(css("tbody .truth")) == 0
  tab.click("Reveal the true shares")
  expect tab.count(css("tbody .truth")) == 9

  // The example's own tests show that each of its ranges holds the truth.
  starts = tab.bounding_boxes(css("tbody .range")).map(box => box.x)
  ends = tab.bounding_boxes(css("tbody .unknown-part")).map(box => box.x + box.width)
  for row, marker in tab.bounding_boxes(css("tbody .truth")) {
    expect starts[row] < marker.x < ends[row]
  }
}

test "Keep reading deals a card from each group that the sample missed" {
  tab = start_with(List.filled_by(33, version => "3,1.{version},Fine.").join("\n"))
  for button in ["Estimates", "Keep reading"] { tab.click(button) }
  expect tab.is_visible("Review 1 of 33")
}

test "the keyboard can find out what a small tile counts" {
  set_time_limit(120s)
  tab = read_four()
  tab.focus("Rename or merge")
  tab.press("tab")
  wait(1s)
  expect tab.texts(role(:tooltip)) == ["1★ on 1.0, 30 reviews: 1 of 1"]
}

// The sizes of the unknown groups, which a share's "+ ?" sums up, are in the Groups table too.
test "every other tooltip on the estimates can be reached by the keyboard" {
  set_time_limit(120s)
  tab = start_with(launch())
  read_two(tab)
  tab.click("Estimates")
  tips = tab.count(css("main [data-tip]")) - tab.count(css("main .share [data-tip]"))
  expect tips > 0 and tab.count(css("main [data-tip][tabindex='0'], main button[data-tip]")) == tips
}

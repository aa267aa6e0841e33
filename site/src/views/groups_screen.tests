import test_tabs { css }
import ../steps { launch, start_with }

with test_tabs

test "each group is listed with its weight and its cards, and is unknown at first" {
  tab = start_with(launch())
  tab.click("Groups")
  expect tab.texts(css("h1")) == ["100 reviews in 3 groups"]
  expect tab.texts(css("tbody tr")) == [
    "1★ on 1.0 30 30% 9 0 Unknown Deal 5 more",
    "5★ on 1.0 60 60% 18 0 Unknown Deal 5 more",
    "3★ on 1.1 10 10% 3 0 Unknown Deal 5 more",
  ]
  expect tab.count(css(".tile.unknown")) == 3
}

test "a group can be dealt to its end and no further" {
  tab = start_with(launch())
  tab.click("Groups")
  tab.click("Deal 5 more from 3★ on 1.1")
  tab.click("Deal 2 more from 3★ on 1.1")
  expect tab.texts(css("tbody tr"))[2] == "3★ on 1.1 10 10% 10 0 Unknown All dealt"
}

test "a tile's area follows its group's size" {
  tab = start_with(launch())
  tab.click("Groups")
  areas = tab.bounding_boxes(css(".tile")).map(box => box.width * box.height)
  expect (areas[1] / areas[0]).is_near(2.0, 0.05) and (areas[1] / areas[2]).is_near(6.0, 0.7)
}

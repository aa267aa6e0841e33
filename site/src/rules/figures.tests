import ./estimate { Tally, estimate }

expect [0, 4, 5, 125, 994, 995, 1000].map(part => percent(part, 1000))
  == ["0%", "<1%", "1%", "13%", "99%", ">99%", "100%"]

expect reviews(1) == "1 review" and reviews(4200) == "4,200 reviews"

test "a share is rounded to the nearest percent, and its range outward" {
  it = Estimate {
    population: 100,
    unknown: 0,
    read: 9,
    hits: 2,
    likely: 22_600,
    low: 9_900,
    high: 40_100,
  }

  expect (share(it), range(it), likely_count(it)) == ("23%", "9–41%", 23)
  expect range(Estimate { ..it, low: 22_600, high: 22_600 }) == "exact"
}

test "a count is rounded to two figures, unless it's exact" {
  it = Estimate {
    population: 9000,
    unknown: 0,
    read: 9,
    hits: 2,
    likely: 1_268_000,
    low: 0,
    high: 2_000_000,
  }

  expect likely_count(it) == 1300
  expect likely_count(Estimate { ..it, low: it.likely, high: it.likely }) == 1268
}

test "rounding never gives more reviews than there are" {
  it = Estimate {
    population: 996,
    unknown: 0,
    read: 9,
    hits: 9,
    likely: 996_000,
    low: 600_000,
    high: 996_000,
  }

  expect likely_count(it) == 996
  expect likely_count(Estimate { ..it, population: 1096, unknown: 100, high: 1_096_000 }) == 996
}

fn count_for(size: Size, read: Size, hits: Size) -> Int? {
  estimate([Tally { size, read, hits }]).map(it => likely_count(it))
}

test "rounding never gives fewer reviews than were seen, or more than there could be" {
  expect count_for(110, 109, 104) == 104
  expect count_for(300, 299, 105) == 106
}

expect [0, 1, 4, 5, 124, 125, 1000].map(part => points(part, 1000))
  == ["0", "+<1", "+<1", "+1", "+12", "+13", "+100"]

expect [1, 4, 5, 124, 125, 1000].map(part => points(-part, 1000))
  == ["−<1", "−<1", "−1", "−12", "−13", "−100"]

test "a change's range is rounded outward, and either side's unknown groups give it a ?" {
  it = Change {
    whole: 1000,
    likely: -50,
    low: -101,
    high: 21,
    unknown_before: 0,
    unknown_after: 0,
    is_exact: false,
  }

  expect (change_in_points(it), change_range(it)) == ("−5", "−11 to +3")
  expect change_range(Change { ..it, high: -9 }) == "−11 to 0"
  expect change_range(Change { ..it, low: -50, high: -50, is_exact: true }) == "exact"
  expect change_in_points(Change { ..it, unknown_before: 1 }) == "−5 ?"
  expect change_in_points(Change { ..it, unknown_after: 1 }) == "−5 ?"
}

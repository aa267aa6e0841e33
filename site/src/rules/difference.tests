import ./tallies { tally }

test "each side is a share of its own reviews, to which an unknown group adds nothing" {
  (before, after) = ([tally(4, 4, 4), tally(6, 2, 0)], [tally(10, 10, 1), tally(10, 0, 0)])
  expect difference(before, after) == -35 * 10 * 20 * 1000 / 100
  expect difference(after, before) == 35 * 10 * 20 * 1000 / 100
}

test "equal shares have no difference, however their groups divide" {
  expect difference([tally(100, 3, 1)], [tally(300, 3, 1)]) == 0
  expect difference([tally(10, 3, 1), tally(10, 3, 2)], [tally(8, 2, 1)]) == 0
}

test "the slightest difference keeps its sign" {
  // The first is short of a half by 1 in 200,002.
  (less, more) = ([tally(100_002, 100_001, 50_000)], [tally(100_002, 100_002, 50_001)])
  expect difference(less, more) > 0 and difference(more, less) < 0
}

test "a half is still a half" {
  // 11/24 is 12.5 points above a third.
  expect difference([tally(3, 3, 1)], [tally(100, 24, 11)]) == 3 * 100 * 1000 / 8
}

test "hundreds of groups don't overflow" {
  groups = List.filled_by(300, at => tally(1000, at + 1, at + 1))
  expect difference([tally(1, 1, 0)], groups) == 300_000 * 1000
}

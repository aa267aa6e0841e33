import random
import ./tallies { Launch, awkward_launches, draw_sample, tally, true_share, ways }

fn change_of(before: [Tally], after: [Tally]) -> Change {
  change_between(before, after) else panic("something was read on both sides")
}

// Returns the low end, the change and the high end, in points.
fn points(before: [Tally], after: [Tally]) -> Text {
  it = change_of(before, after)
  [it.low, it.likely, it.high]
    .map(part => (100.0 * F64(part) / F64(it.whole)).to_fixed(1))
    .join(" ")
}

expect change_between([tally(9, 9, 1)], [tally(9, 0, 0)]) is none
expect change_between([tally(9, 0, 0)], [tally(9, 9, 1)]) is none

test "a change is exact only once both sides have been read in full" {
  expect points([tally(10, 10, 4)], [tally(10, 10, 1)]) == "-30.0 -30.0 -30.0"
  (before, after) = (each(9, 10), each(9, 10))
  expect change_of([tally(10, before, 4)], [tally(10, after, 1)]).is_exact == (before + after == 20)
}

test "the margins of two fair samples combine as the root of the sum of their squares" {
  // These are 33.7–66.3% and 7.5–41.3%, which overlap.
  expect points([tally(300, 18, 18), tally(300, 18, 0)], [tally(80, 5, 5), tally(320, 19, 0)])
    == "-50.6 -30.0 -3.2"
  expect points([tally(300, 9, 9), tally(300, 9, 0)], [tally(80, 3, 3), tally(320, 9, 0)])
    == "-57.9 -30.0 9.6"
}

test "unknown groups are allowed for in full on both sides, on top of the luck of the draw" {
  expect points([tally(10, 10, 4)], [tally(10, 10, 1), tally(10, 0, 0)]) == "-35.0 -35.0 15.0"

  // Half of each side is unknown, so the range above is halved, and then gains 50 each way.
  expect points(
    [tally(300, 18, 18), tally(300, 18, 0), tally(600, 0, 0)],
    [tally(80, 5, 5), tally(320, 19, 0), tally(400, 0, 0)],
  ) == "-75.3 -15.0 48.4"
}

fn drawn(groups: [(u8, u8, u8)]) -> List<Tally> {
  groups.map(((unread, misses, hits)) => {
    read = Int(misses % 16) + hits % 16
    tally(read + unread, read, hits % 16)
  })
}

test "swapping the sides turns a change around" (
  one: List<(u8, u8, u8)>,
  other: List<(u8, u8, u8)>,
) {
  it = change_between(drawn(one), drawn(other)) else return
  swapped = change_of(drawn(other), drawn(one))
  expect (swapped.low, swapped.likely, swapped.high) == (-it.high, -it.likely, -it.low)
}

// Each of `had` and `have` is how many reviews really have the theme, and out of how many.
fn holds(it: Change, had: (Int, Int), have: (Int, Int)) -> Bool {
  (low, high) = it.rounded_range()
  low * had.1 * have.1 <= 100 * (have.0 * had.1 - had.0 * have.1) <= high * had.1 * have.1
}

// Returns up to 21 true counts for a group, each with the chance of each number of hits.
fn truths(size: Size, read: Size) -> List<(Int, List<F64>)> {
  steps = min(size, 20)
  List.filled_by(steps + 1, step => {
    truth = size * step / steps
    (
      truth,
      List.filled_by(
        read + 1,
        hits => ways(truth, hits) * ways(size - truth, read - hits) / ways(size, read),
      ),
    )
  })
}

// These are sizes and numbers read: tiny groups, nearly finished ones, and large ones.
const readings: List<(Size, Size)> = [
  (2, 1), (4, 1), (6, 5), (8, 3), (9, 8), (10, 10), (20, 5), (20, 10), (20, 18), (40, 20), (40, 39),
  (100, 1), (100, 3), (100, 11), (1000, 2), (1000, 6), (1000, 10), (1000, 15), (1000, 30),
]

// This adds up every possible pair of samples, so it leaves nothing to luck. The root of the sum of
// the squares wouldn't pass by itself: for 8 read out of 9, it can miss four times in five.
test "with one group a side, the range holds the truth for at least 95% of the samples" {
  (size, read) = readings[each(0..readings.size)]
  for (other_size, other_read) in readings {
    changes = List.filled_by(
      read + 1,
      hits => List.filled_by(
        other_read + 1,
        other_hits => change_of(
          [tally(size, read, hits)],
          [tally(other_size, other_read, other_hits)],
        ),
      ),
    )
    others = truths(other_size, other_read)
    for (had, chances) in truths(size, read) {
      for (have, other_chances) in others {
        var covered = 0.0
        for hits, chance in chances {
          for other_hits, it in changes[hits] {
            if holds(it, (had, size), (have, other_size)) {
              covered += chance * other_chances[other_hits]
            }
          }
        }

        expect covered >= 0.95
      }
    }
  }
}

const more_awkward_launches: List<Launch> = [
  // The theme is spread evenly, all the doubt is in one card, and a group is unknown.
  [(400, 4, 200), (400, 4, 200), (400, 4, 200)],
  [(200, 200, 20), (100, 1, 30)],
  [(600, 20, 200), (30, 0, 30)],
]

test "between any two awkward launches, the range holds the truth in at least 95% of samples" {
  awkward = awkward_launches + more_awkward_launches
  (before, after) = (awkward[each(0..awkward.size)], awkward[each(0..awkward.size)])
  var rng = random.new(1), covered = 0
  for _ in 0..1000 {
    was = draw_sample(edit rng, before)
    it = change_of(was, draw_sample(edit rng, after))
    if holds(it, true_share(before), true_share(after)) { covered += 1 }
  }

  expect covered >= 950
}

fn outcome_for(low: Int, high: Int, is_exact: Bool = false) -> Outcome {
  outcome_of(Change {
    whole: 1000,
    likely: low,
    low,
    high,
    unknown_before: 0,
    unknown_after: 0,
    is_exact,
  })
}

test "a result goes by the range as it's written, unless the change is exact" {
  expect outcome_for(10, 50) == :more_common and outcome_for(-50, -10) == :less_common
  expect outcome_for(9, 50) == :cant_tell and outcome_for(-50, -9) == :cant_tell
  expect outcome_for(0, 0) == :cant_tell and outcome_of(none) == :unknown
  expect [-1, 0, 1].map(it => outcome_for(it, it, is_exact: true))
    == [:less_common, :no_change, :more_common]
}

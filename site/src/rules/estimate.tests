import random
import ./tallies { Launch, awkward_launches, draw_sample, tally, true_share, ways }

fn estimate_of(tallies: [Tally]) -> Estimate { estimate(tallies) else panic("something was read") }

test "a group counts by its size, and not by how much of it was read" {
  // Half of the sample complains, but that's 80% of 100 reviews and 20% of 900.
  found = estimate_of([tally(100, 10, 8), tally(900, 10, 2)])
  expect (found.likely, found.population, found.unknown) == (260_000, 1000, 0)
}

test "a group with nothing read is neither guessed at nor taken for zero" {
  alone = estimate_of([tally(100, 10, 5)])
  found = estimate_of([tally(100, 10, 5), tally(300, 0, 0)])
  expect (found.likely, found.unknown) == (50_000, 300)
  expect (found.low, found.high) == (alone.low, alone.high + 300_000)
}

expect estimate([]) is none
expect estimate([tally(300, 0, 0)]) is none

test "there's no uncertainty once everything has been read" {
  found = estimate_of([tally(7, 7, 3), tally(1, 1, 1)])
  expect (found.low, found.likely, found.high) == (4000, 4000, 4000)
}

test "finding nothing in a few reviews doesn't rule a complaint out" {
  expect estimate_of([tally(1000, 2, 0), tally(1000, 2, 0)]).high > 1_000_000
}

// These are the examples of Newcombe (1998), "Two-sided confidence intervals for the single
// proportion", for the score method with a continuity correction.
test "one huge group gives the published intervals" {
  for (read, hits, low, high) in [
    (263, 81, 0.2535, 0.3682),
    (148, 15, 0.0598, 0.1644),
    (20, 0, 0.0, 0.2005),
    (29, 1, 0.0018, 0.1963),
  ] {
    found = estimate_of([tally(1_000_000_000, read, hits)])
    expect (F64(found.low) / 1e12).is_near(low, 0.0001)
    expect (F64(found.high) / 1e12).is_near(high, 0.0001)
  }
}

// Returns how many of 1,000 samples give a range that holds the truth.
fn times_covered(launch: Launch) -> Int {
  total = true_share(launch).0 * per_review
  var rng = random.new(1), covered = 0
  for _ in 0..1000 {
    found = estimate_of(draw_sample(edit rng, launch))
    if found.low <= total <= found.high { covered += 1 }
  }

  covered
}

test "the range holds the truth in at least 95% of samples, even for awkward launches" {
  expect times_covered(awkward_launches[each(0..awkward_launches.size)]) >= 950
}

test "a well-read launch doesn't hide the doubt about a patch that's barely been read" {
  launch: Launch = List.filled(5, (800, 40, 4))
  patch: Launch = List.filled(10, (100, 1, 22))
  expect times_covered(launch + patch) >= 950
}

test "the range allows for the last unread review, whatever the others said" {
  unseen = estimate_of([tally(40, 39, 0)])
  expect (unseen.low, unseen.high) == (0, 1000)
  seen = estimate_of([tally(40, 39, 7)])
  expect (seen.low, seen.high) == (7000, 8000)
}

// This counts every possible sample, so it leaves nothing to luck.
test "in any group of up to 40, the range holds the truth for at least 95% of the samples" {
  for size in 1..=40 {
    for read in 1..=size {
      ranges = List.filled_by(read + 1, hits => estimate_of([tally(size, read, hits)]))
      for truth in 0..=size {
        covered = ranges
          .filter(it => it.low <= truth * per_review <= it.high)
          .sum(it => ways(truth, it.hits) * ways(size - truth, read - it.hits))
        expect 100.0 * covered >= 95.0 * ways(size, read)
      }
    }
  }
}

// Returns the chance of each number of hits in `draws` reviews, if each has the theme at this rate.
fn chances_of_hits(draws: Size, rate: F64) -> List<F64> {
  var chances: List<F64> = [1.0]
  for _ in 0..draws {
    (missed, hit) = (chances + [0.0], [0.0] + chances)
    chances = List.filled_by(missed.size, hits => missed[hits] * (1.0 - rate) + hit[hits] * rate)
  }

  chances
}

// One batch has been read closely, and another has one review read in each of its groups. This adds
// up the chance of every possible sample of the second, for a theme that the first has in none,
// half or all of its reviews. Those of the first are taken to have come out just right.
test "however well one batch is read, the range holds the truth about a barely read one" {
  (size, read) = each((200, 200), (500, 200), (4000, 200), (8000, 400), (4000, 60))
  halves = each(0, 1, 2)
  close = tally(size, read, read * halves / 2)
  for (groups, each_size) in [(2, 400), (5, 20), (5, 200), (10, 100), (20, 20), (20, 100)] {
    ranges = List.filled_by(
      groups + 1,
      hits => estimate_of(
        List.filled_by(groups, at => tally(each_size, 1, if at < hits { 1 } else { 0 })) + [close]
      ),
    )

    for percent in 0..=100 by 5 {
      truth = (size * halves / 2 + groups * each_size * percent / 100) * per_review
      var covered = 0.0
      for hits, chance in chances_of_hits(groups, F64(percent) / 100.0) {
        if ranges[hits].low <= truth <= ranges[hits].high { covered += chance }
      }

      expect covered >= 0.95
    }
  }
}

// From what was found in each group to an estimate for all the reviews.
import ./interval

// Estimates are in thousandths of a review, so that the sums are exact and can be proved.
pub const per_review = 1000

// Of a group's `size` reviews, `read` have been read, and `hits` of those have the theme.
pub data Tally { size: Size, read: Size, hits: Size } where hits <= read <= size

// `likely`, `low` and `high` say how many of the `population` have the theme, in thousandths of a
// review. `unknown` is the number of reviews in groups with nothing read. `likely` makes no guess
// about those, and the range from `low` to `high` allows for none of them or all of them.
pub data Estimate {
  population: Int,
  unknown: Int,
  read: Int,
  hits: Int,
  likely: Int,
  low: Int,
  high: Int,
}

pub fn Tally.is_unknown(self) -> Bool { @read == 0 }

// The range has no width just when every review has been read.
pub fn Estimate.is_exact(self) -> Bool { @low == @high }

pub fn Estimate.has_unknown(self) -> Bool { @unknown > 0 }

// This is the top of the range, before the unknown groups are added to it.
pub fn Estimate.known_high(self) -> Int { @high - @unknown * per_review }

// This is the 95% range as it's written, in whole percent.
pub fn Estimate.rounded_range(self) -> (Int, Int) {
  require @population > 0
  claim result.0 * @population * 1000 <= 100 * @low < (result.0 + 1) * @population * 1000
  claim result.1 * @population * 1000 >= 100 * @high > (result.1 - 1) * @population * 1000

  rounded_outward(@low, @high, @population * per_review)
}

// Returns a range in hundredths of `whole`, rounded so that it never looks tighter than it is.
pub fn rounded_outward(low: Int, high: Int, whole: Int) -> (Int, Int) {
  ((100 * low).floor_div(whole), (100 * high).ceil_div(whole))
}

// Returns none if nothing has been read in any of the groups.
pub fn estimate(tallies: [Tally]) -> Estimate? {
  claim (result is none) == every tally in tallies { tally.read == 0 }
  claim if result is some(it) { is_weighted_by_size(it, tallies) and is_within_the_facts(it) }
  claim if result is some(it) { it.low % 1000 == 0 and it.high % 1000 == 0 }
  claim if result is some(it) {
    every tally in tallies { allows_for_the_next_review(it, tally) }
  }

  // A range of no width is called an exact count, so there's none while any review is unread.
  claim if result is some(it) { (it.low == it.high) == (it.read == it.population) }

  var population = 0, unknown = 0, read = 0, hits = 0, likely = 0

  // These are the furthest that reading one more review could move `likely`.
  var fall = 0, rise = 0
  for at, tally in tallies {
    invariant 0 <= fall <= likely - hits * per_review
    invariant 0 <= rise <= (population - unknown - read + hits) * per_review - likely
    invariant read + unknown == population or fall + rise > 0
    invariant every done in tallies[..at] { fall_of(done) <= fall and rise_of(done) <= rise }

    population += tally.size
    read += tally.read
    hits += tally.hits
    likely += likely_part(tally)
    if tally.is_unknown() { unknown += tally.size }

    (down, up) = swing(tally)
    (fall, rise) = (max(fall, down), max(rise, up))
  }

  if read == 0 { return none }

  // The interval is worked out in floats, and only tested. The limits here are what's proved.
  least = hits * per_review
  most = (population - unknown - read + hits) * per_review
  (low_share, high_share) = interval.of(tallies)
  known = F64((population - unknown) * per_review)
  lowest = (low_share * known).floor().to_int_clamped(least, likely - fall)
  highest = (high_share * known).ceil().to_int_clamped(likely + rise, most)

  // The truth is a whole number of reviews, so a range that stopped at 7.9 would rule out 8.
  low = lowest / per_review * per_review
  high = (highest.ceil_div(per_review) + unknown) * per_review
  Estimate { population, unknown, read, hits, likely, low, high }
}

// Returns how many of a group's reviews are likely to have the theme, in thousandths.
pub fn likely_part(tally: Tally) -> Int {
  claim tally.hits * per_review <= result <= (tally.size - tally.read + tally.hits) * per_review

  if tally.is_unknown() { 0 } else { tally.size * tally.hits * per_review / tally.read }
}

// Returns how far down and up one more review from a known group could move its likely part.
fn swing(tally: Tally) -> (Int, Int) {
  claim result.0 == fall_of(tally) and result.1 == rise_of(tally)
  claim 0 <= result.0 <= likely_part(tally) - tally.hits * per_review
  claim tally.read == 0
    or 0 <= result.1 <= (tally.size - tally.read + tally.hits) * per_review - likely_part(tally)
  claim if 0 < tally.read < tally.size { result.0 + result.1 > 0 } else { result == (0, 0) }

  part = likely_part(tally)
  if tally.is_unknown() or tally.read == tally.size { return (0, 0) }
  missed = Tally { ..tally, read: tally.read + 1 }
  hit = Tally { ..missed, hits: tally.hits + 1 }
  (part - likely_part(missed), likely_part(hit) - part)
}

// Each group's rate in the sample is multiplied by the group's true size, and a group with nothing
// read goes to `unknown` whole.
pub spec fn is_weighted_by_size(it: Estimate, tallies: [Tally]) -> Bool {
  it.population == tallies.sum(tally => tally.size)
    and it.read == tallies.sum(tally => tally.read)
    and it.hits == tallies.sum(tally => tally.hits)
    and it.unknown == tallies.sum(tally => if tally.read == 0 { tally.size } else { 0 })
    and it.likely == tallies.sum(tally => if tally.read == 0 {
      0
    } else {
      1000 * tally.hits * tally.size / tally.read
    })
}

// No figure contradicts what was read, and the range never rules out that every unknown review has
// the theme. It follows that there's no range at all once everything has been read.
pub spec fn is_within_the_facts(it: Estimate) -> Bool {
  1000 * it.hits <= it.low <= it.likely
    and it.likely + 1000 * it.unknown <= it.high
    and it.high <= 1000 * (it.population - (it.read - it.hits))
}

// Whether or not the next review from this group has the theme, the estimate stays in the range.
// For a group with nothing read, that follows from `is_within_the_facts`.
spec fn allows_for_the_next_review(it: Estimate, tally: Tally) -> Bool {
  it.low <= it.likely - fall_of(tally) and it.likely + rise_of(tally) <= it.high
}

spec fn fall_of(tally: Tally) -> Int {
  opaque
  if tally.read == 0 or tally.read == tally.size { return 0 }
  1000 * tally.hits * tally.size / tally.read - 1000 * tally.hits * tally.size / (tally.read + 1)
}

spec fn rise_of(tally: Tally) -> Int {
  opaque
  if tally.read == 0 or tally.read == tally.size { return 0 }
  1000 * (tally.hits + 1) * tally.size / (tally.read + 1)
    - 1000 * tally.hits * tally.size / tally.read
}

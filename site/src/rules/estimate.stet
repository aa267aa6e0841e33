// From what was found in each group to an estimate for all the reviews.
import ./interval

// Estimates are in thousandths of a review, so that the sums are exact and can be proved.
pub const per_review = 1000

// Of a group's `size` reviews, `read` have been read, and `hits` of those have the theme.
pub data Tally { size: Size, read: Size, hits: Size } where hits <= read <= size

// `likely`, `low` and `high` say how many of the `population` have the theme, in thousandths of a
// review. `unknown` is the number of reviews in groups with nothing read. `likely` makes no guess
// about those, and the range from `low` to `high` allows for none of them or all of them.
pub data Estimate {
  population: Int,
  unknown: Int,
  read: Int,
  hits: Int,
  likely: Int,
  low: Int,
  high: Int,
}

pub fn Tally.is_unknown(self) -> Bool { @read == 0 }

// Returns none if nothing has been read in any of the groups.
pub fn estimate(tallies: [Tally]) -> Estimate? {
  claim (result is none) == every tally in tallies { tally.read == 0 }
  claim if result is some(it) { is_weighted_by_size(it, tallies) and is_within_the_facts(it) }

  var population = 0, unknown = 0, read = 0, hits = 0, likely = 0
  for tally in tallies {
    invariant hits * per_review <= likely <= (population - unknown - read + hits) * per_review

    population += tally.size
    read += tally.read
    hits += tally.hits
    likely += likely_part(tally)
    if tally.is_unknown() { unknown += tally.size }
  }

  if read == 0 { return none }

  // The interval is worked out in floats, and only tested. The limits here are what's proved.
  least = hits * per_review
  most = (population - unknown - read + hits) * per_review
  (low_share, high_share) = interval.of(tallies)
  known = F64((population - unknown) * per_review)
  lowest = (low_share * known).floor().to_int_clamped(least, likely)
  highest = (high_share * known).ceil().to_int_clamped(likely, most)

  // The truth is a whole number of reviews, so a range that stopped at 7.9 would rule out 8.
  low = lowest / per_review * per_review
  high = (highest.ceil_div(per_review) + unknown) * per_review
  Estimate { population, unknown, read, hits, likely, low, high }
}

// Returns how many of a group's reviews are likely to have the theme, in thousandths.
pub fn likely_part(tally: Tally) -> Int {
  claim tally.hits * per_review <= result <= (tally.size - tally.read + tally.hits) * per_review

  if tally.is_unknown() { 0 } else { tally.size * tally.hits * per_review / tally.read }
}

// Each group's rate in the sample is multiplied by the group's true size, and a group with nothing
// read goes to `unknown` whole.
pub spec fn is_weighted_by_size(it: Estimate, tallies: [Tally]) -> Bool {
  it.population == tallies.sum(tally => tally.size)
    and it.read == tallies.sum(tally => tally.read)
    and it.hits == tallies.sum(tally => tally.hits)
    and it.unknown == tallies.sum(tally => if tally.read == 0 { tally.size } else { 0 })
    and it.likely == tallies.sum(tally => if tally.read == 0 {
      0
    } else {
      1000 * tally.hits * tally.size / tally.read
    })
}

// No figure contradicts what was read, and the range never rules out that every unknown review has
// the theme. It follows that there's no range at all once everything has been read.
pub spec fn is_within_the_facts(it: Estimate) -> Bool {
  1000 * it.hits <= it.low <= it.likely
    and it.likely + 1000 * it.unknown <= it.high
    and it.high <= 1000 * (it.population - (it.read - it.hits))
}

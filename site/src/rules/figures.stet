// How numbers are written. Rounding never turns "a few" into 0%, or "nearly all" into 100%.
import ./estimate { Estimate, per_review }

pub fn percent(part: Int, whole: Int) -> Text {
  require 0 <= part <= whole and whole > 0

  nearest = (200 * part + whole) / (2 * whole)
  if nearest == 0 and part > 0 { return "<1%" }
  if nearest == 100 and part < whole { return ">99%" }
  "{nearest}%"
}

pub fn reviews(count: Int) -> Text { count.with_noun("review", "reviews") }

pub fn share(it: Estimate) -> Text { percent(it.likely, it.population * per_review) }

// A range is rounded outward, so it never looks tighter than it is.
pub fn range_in_percent(it: Estimate) -> (Int, Int) {
  require it.population > 0
  claim result.0 * it.population * 1000 <= 100 * it.low
  claim result.1 * it.population * 1000 >= 100 * it.high

  whole = it.population * per_review
  ((100 * it.low).floor_div(whole), (100 * it.high).ceil_div(whole))
}

pub fn range(it: Estimate) -> Text {
  if it.low == it.high { return "exact" }
  (low, high) = range_in_percent(it)
  "{low}–{high}%"
}

// An estimate is given to two figures, since any more would only look precise.
pub fn likely_count(it: Estimate) -> Int {
  var step = 1
  while it.low != it.high and it.likely >= 100 * step * per_review { step *= 10 }
  (it.likely + step * per_review / 2) / (step * per_review) * step
}

// How numbers are written. Rounding never turns "a few" into 0%, or "nearly all" into 100%.
import ./change { Change }
import ./estimate { Estimate, Tally, estimate, per_review }

pub fn percent(part: Int, whole: Int) -> Text {
  require 0 <= part <= whole and whole > 0
  claim (result == "0%") == (part == 0) and (result == "100%") == (part == whole)
  claim if whole <= 200 * part < 199 * whole {
    any it in 1..100 {
      result == "{it}%" and (200 * part - 2 * it * whole).abs() <= whole
    }
  }

  nearest = (200 * part + whole) / (2 * whole)
  if nearest == 0 and part > 0 { return "<1%" }
  if nearest == 100 and part < whole { return ">99%" }
  "{nearest}%"
}

pub fn reviews(count: Int) -> Text { count.with_noun("review", "reviews") }

pub fn share(it: Estimate) -> Text {
  claim result == percent(it.likely, 1000 * it.population)

  percent(it.likely, it.population * per_review)
}

// The "+ ?" stands for whatever unknown groups would add.
pub fn share_with_unknown(it: Estimate) -> Text {
  "{share(it)}{if it.has_unknown() { " + ?" } else { "" }}"
}

pub fn range(it: Estimate) -> Text {
  claim (result == "exact") == (it.low == it.high)
  claim it.low == it.high or result == "{it.rounded_range().0}–{it.rounded_range().1}%"

  if it.is_exact() { return "exact" }
  (low, high) = it.rounded_range()
  "{low}–{high}%"
}

fn signed(number: Int) -> Text {
  if number > 0 { "+{number}" } else if number < 0 { "−{-number}" } else { "0" }
}

// Halves are rounded away from zero.
pub fn nearest_point(part: Int, whole: Int) -> Int {
  require whole > 0

  size = (200 * part.abs() + whole) / (2 * whole)
  if part < 0 { -size } else { size }
}

// A change is written to the nearest point, but as "0" only if there's none at all.
pub fn points(part: Int, whole: Int) -> Text {
  require whole > 0
  claim (result == "0") == (part == 0)
  claim if 0 < 200 * part.abs() < whole {
    result == if part > 0 { "+<1" } else { "−<1" }
  }

  claim if 200 * part.abs() >= whole {
    any it: Int {
      (2 * it - 1) * whole <= 200 * part.abs() < (2 * it + 1) * whole
        and result == if part > 0 { "+{it}" } else { "−{it}" }
    }
  }

  if part == 0 { return "0" }
  nearest = nearest_point(part, whole)
  if nearest == 0 {
    return if part > 0 { "+<1" } else { "−<1" }
  }

  signed(nearest)
}

// The "?" says that unknown groups could move it.
pub fn change_in_points(it: Change) -> Text {
  "{points(it.likely, it.whole)}{if it.has_unknown() { " ?" } else { "" }}"
}

pub fn change_range(it: Change) -> Text {
  claim (result == "exact") == it.is_exact
  claim it.is_exact or result == "{signed(it.rounded_range().0)} to {signed(it.rounded_range().1)}"

  if it.is_exact { return "exact" }
  (low, high) = it.rounded_range()
  "{signed(low)} to {signed(high)}"
}

// An estimate is given to two figures, since any more would only look precise, unless that would
// take it out of its range.
pub fn likely_count(it: Estimate) -> Int {
  claim result <= it.population - it.unknown
  claim if has_room_for_a_count(it) { is_in_range(result, it) }

  var step = 1
  while not it.is_exact() and it.likely >= 100 * step * per_review { step *= 10 }
  rounded = (it.likely + step * per_review / 2) / (step * per_review) * step
  most = min(it.high / per_review, it.population) - it.unknown
  min(max(rounded, it.low / per_review), most)
}

spec fn has_room_for_a_count(it: Estimate) -> Bool {
  it.low % 1000 == 0
    and it.high % 1000 == 0
    and it.low + 1000 * it.unknown <= it.high <= 1000 * it.population
}

// The count is of the known groups, so it leaves room for all the unknown reviews on top.
spec fn is_in_range(count: Int, it: Estimate) -> Bool {
  it.low <= 1000 * count and 1000 * (count + it.unknown) <= it.high
}

// Rounding never takes a count out of its range, so it can't contradict what was read.
pub proof fn every_count_is_in_range(tallies: [Tally]) {
  claim if estimate(tallies) returns some(it) and likely_count(it) returns count {
    is_in_range(count, it)
  }
}

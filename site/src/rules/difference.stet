// One share minus another, before any rounding.
//
// An Estimate is cut to a thousandth of a review, so a third of 100 reviews is a smaller share than
// a third of 300. Subtracting those would find a change where there's none, so this uses fractions.
import big { Integer }
import ./estimate { Tally }

// Returns After's share minus Before's, out of 1,000 times both their sizes. That's cut toward
// zero, which never takes it past half a point, and is zero only if the shares are equal.
pub fn difference(before: [Tally], after: [Tally]) -> Int {
  claim is_difference(result, before, after)

  (was, was_over) = weighted_count(before)
  (now, now_over) = weighted_count(after)
  gained = now.mul(was_over).mul_int(before.sum(tally => tally.size))
  lost = was.mul(now_over).mul_int(after.sum(tally => tally.size))
  cut(gained.sub(lost).mul_int(1000), was_over.mul(now_over))
}

pub spec fn is_difference(it: Int, before: [Tally], after: [Tally]) -> Bool {
  opaque
  gained = numerator(after) * denominator(before) * before.sum(tally => tally.size)
  lost = numerator(before) * denominator(after) * after.sum(tally => tally.size)
  is_cut(it, 1000 * (gained - lost), denominator(before) * denominator(after))
}

// Returns how many reviews are likely to have the theme, as a numerator and a denominator.
fn weighted_count(tallies: [Tally]) -> (Integer, Integer) {
  claim result.0.value() == numerator(tallies) and result.1.value() == denominator(tallies)

  var count = Integer.from_int(0), over = Integer.from_int(1)
  for at, tally in tallies {
    // Together, these are the sum for the groups so far.
    invariant count.value() == numerator(tallies[..at])
    invariant over.value() == denominator(tallies[..at])

    if tally.is_unknown() { continue }
    count = count.mul_int(tally.read).add(over.mul_int(tally.size * tally.hits))
    over = over.mul_int(tally.read)
  }

  (count, over)
}

// These add up `size * hits / read` for the groups that have something read.
spec fn numerator(tallies: [Tally]) -> Int {
  last = tallies.last() else return 0
  rest = tallies[..tallies.size - 1]
  if last.read == 0 { return numerator(rest) }
  numerator(rest) * last.read + denominator(rest) * (last.size * last.hits)
}

spec fn denominator(tallies: [Tally]) -> Int {
  claim result > 0

  last = tallies.last() else return 1
  denominator(tallies[..tallies.size - 1]) * max(1, last.read)
}

fn cut(top: Integer, bottom: Integer) -> Int {
  proved require bottom.value() > 0
  claim is_cut(result, top.value(), bottom.value())

  division = top.abs().div_rem_floor(bottom) else panic("a denominator is positive")
  size = division.quotient.to_int() else panic("no browser holds that many reviews")
  top.sign() * max(1, size)
}

spec fn is_cut(it: Int, top: Int, bottom: Int) -> Bool {
  (it > 0) == (top > 0)
    and (it < 0) == (top < 0)
    and (top == 0 or it.abs() == max(1, top.abs() / bottom))
}

// A difference lies between the least and the most that the known groups' reviews could make it.
pub proof fn difference_is_possible(it: Int, before: [Tally], after: [Tally]) {
  require is_difference(it, before, after)

  spec was = before.sum(tally => tally.size)
  spec now = after.sum(tally => tally.size)
  spec least = 1000 * (at_least(after) * was - at_most(before) * now)
  spec most = 1000 * (at_most(after) * was - at_least(before) * now)
  claim least <= it <= most

  (was_over, now_over) = (denominator(before), denominator(after))
  count_is_possible(before)
  count_is_possible(after)  // Each side's count is possible by itself.
  scaled(at_least(before) * was_over, numerator(before), at_most(before) * was_over, now_over * now)

  // Both are now over one denominator, and can be subtracted.
  scaled(at_least(after) * now_over, numerator(after), at_most(after) * now_over, was_over * was)
  top = 1000 * (numerator(after) * was_over * was - numerator(before) * now_over * now)
  cut_stays_between(least, most, it, top, was_over * now_over)
}

spec fn at_least(tallies: [Tally]) -> Int { tallies.sum(tally => tally.hits) }

spec fn at_most(tallies: [Tally]) -> Int {
  unknown = tallies.sum(tally => if tally.read == 0 { tally.size } else { 0 })
  tallies.sum(tally => tally.size) - unknown - tallies.sum(tally => tally.read) + at_least(tallies)
}

proof fn count_is_possible(tallies: [Tally]) {
  spec over = denominator(tallies)
  claim at_least(tallies) * over <= numerator(tallies) <= at_most(tallies) * over

  if tallies.last() is some(last) {
    rest = tallies[..tallies.size - 1]
    count_is_possible(rest)
    scaled(
      at_least(rest) * denominator(rest),
      numerator(rest),
      at_most(rest) * denominator(rest),
      last.read,
    )
    scaled(
      last.hits * last.read,
      last.size * last.hits,
      (last.size - last.read + last.hits) * last.read,
      denominator(rest),
    )
  }
}

proof fn scaled(low: Int, middle: Int, high: Int, factor: Int) {
  require low <= middle <= high, factor >= 0
  claim low * factor <= middle * factor <= high * factor
}

proof fn cut_stays_between(least: Int, most: Int, it: Int, top: Int, bottom: Int) {
  require bottom > 0, least * bottom <= top <= most * bottom, is_cut(it, top, bottom)
  claim least <= it <= most
}

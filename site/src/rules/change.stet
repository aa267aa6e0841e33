// How far a theme's share moved from one side to the other, and how sure that is.
import ./difference { difference, difference_is_possible, is_difference }
import ./estimate { Estimate, Tally, estimate, is_within_the_facts, per_review, rounded_outward }
import ./interval

// The figures are all out of `whole`, which is 100 points. `likely` makes no guess about unknown
// groups. The range from `low` to `high` includes `unknown_before` at its foot, in case every such
// review of Before has the theme, and `unknown_after` at its top.
pub data Change {
  whole: Int,
  likely: Int,
  low: Int,
  high: Int,
  unknown_before: Int,
  unknown_after: Int,
  is_exact: Bool,
} where whole > 0 and low <= likely <= high

pub fn Change.has_unknown(self) -> Bool { @unknown_before > 0 or @unknown_after > 0 }

// This is the 95% range as it's written and drawn, in whole points.
pub fn Change.rounded_range(self) -> (Int, Int) {
  claim result.0 * @whole <= 100 * @low < (result.0 + 1) * @whole
  claim result.1 * @whole >= 100 * @high > (result.1 - 1) * @whole

  rounded_outward(@low, @high, @whole)
}

// Returns none if either side has nothing read.
pub fn change_between(before: [Tally], after: [Tally]) -> Change? {
  claim (result is none) == (estimate(before) is none or estimate(after) is none)
  claim if result is some(it) { is_difference(it.likely, before, after) }
  claim if result is some(it) and estimate(before) is some(was) and estimate(after) is some(now) {
    is_honest(it, was, now)
  }

  (was, now) = (try estimate(before), try estimate(after))
  likely = difference(before, after)
  proof difference_is_possible(likely, before, after)

  // A rise from Before to After is a fall from After to Before.
  low = lowest_plausible(likely, was, now, before, after)
  high = -lowest_plausible(-likely, now, was, after, before)
  unknown_before = was.unknown * per_review * now.population
  unknown_after = now.unknown * per_review * was.population
  Change {
    whole: was.population * now.population * per_review,
    likely,
    low: low - unknown_before,
    high: high + unknown_after,
    unknown_before,
    unknown_after,
    is_exact: was.is_exact() and now.is_exact(),
  }
}

// Returns the foot of the range for a change of `likely`, leaving out unknown groups.
fn lowest_plausible(
  likely: Int,
  from: Estimate,
  to: Estimate,
  from_tallies: [Tally],
  to_tallies: [Tally],
) -> Int {
  proved require is_within_the_facts(from), is_within_the_facts(to)
  proved require from.population >= 0, to.population >= 0

  // This subtracts the ends of the sides' ranges, as if both samples had the worst of luck.
  worst = min(likely, lowest_change(from, to))

  // That's too cautious, except where a side's range stops only because the reviews that were read
  // allow no more. The truth often lies right at such an end, as when a lone complaint was dealt.
  if starts_at_the_facts(to) or ends_at_the_facts(from) { return worst }

  // As for an estimate, the floats are only tested, and the limits on them are what's proved.
  margins =
    ((to.likely - to.low) * from.population, (from.known_high() - from.likely) * to.population)
  margin = interval.joint_margin(margins, from_tallies, to_tallies)
  likely - margin.ceil().to_int_clamped(0, likely - worst)
}

// Returns the foot of one range minus the top of the other, leaving out unknown groups.
fn lowest_change(from: Estimate, to: Estimate) -> Int {
  proved require is_within_the_facts(from), is_within_the_facts(to)
  proved require from.population >= 0, to.population >= 0
  spec most = from.population - from.unknown - (from.read - from.hits)
  claim result >= true_change(most, from, to.hits, to)

  to.low * from.population - from.known_high() * to.population
}

fn starts_at_the_facts(it: Estimate) -> Bool { it.low == it.hits * per_review }

fn ends_at_the_facts(it: Estimate) -> Bool {
  it.high == (it.population - it.read + it.hits) * per_review
}

spec fn is_honest(it: Change, was: Estimate, now: Estimate) -> Bool {
  (was_at_most, now_at_most) =
    (was.population - (was.read - was.hits), now.population - (now.read - now.hits))
  it.whole == 1000 * was.population * now.population
    // The range holds the estimate, even if a side's unknown reviews all have the theme.
    and it.unknown_before == -true_change(was.unknown, was, 0, now)
    and it.unknown_after == true_change(0, was, now.unknown, now)
    and it.low
      <= it.likely - it.unknown_before
      <= it.likely
      <= it.likely + it.unknown_after
      <= it.high
    // It goes no further than the reviews that were read allow.
    and true_change(was_at_most, was, now.hits, now) <= it.low
    and it.high <= true_change(was.hits, was, now_at_most, now)
    and it.is_exact == (was.read == was.population and now.read == now.population)
}

// This is the change if so many of each side's reviews really have the theme.
spec fn true_change(had: Int, was: Estimate, have: Int, now: Estimate) -> Int {
  1000 * (have * was.population - had * now.population)
}

pub table Outcome | label: Str {
  more_common     | "More common"
  less_common     | "Less common"
  no_change       | "No change"
  cant_tell       | "Can't tell yet"
  unknown         | "Unknown"
}

pub fn outcome_of(change: Change?) -> Outcome {
  claim match change {
    none => result == :unknown
    some(it) if it.is_exact => (result == :more_common) == (it.likely > 0)
      and (result == :less_common) == (it.likely < 0)
      and (result == :no_change) == (it.likely == 0)
    // A range that's written from 0 isn't wholly above it, so it has to clear a whole point.
    some(it) => (result == :more_common) == (100 * it.low >= it.whole)
      and (result == :less_common) == (100 * it.high <= -it.whole)
      and result != :no_change
      and result != :unknown
  }

  it = change else return :unknown
  (low, high) = if it.is_exact { (it.likely, it.likely) } else { it.rounded_range() }
  if low > 0 { return :more_common }
  if high < 0 { return :less_common }
  if it.is_exact { :no_change } else { :cant_tell }
}

// The team is never told of a rise or a fall that unknown groups could undo, nor that nothing has
// changed while a review is unread.
pub proof fn no_result_rests_on_a_guess(before: [Tally], after: [Tally]) {
  claim if change_between(before, after) returns some(it) and outcome_of(it) returns outcome {
    match outcome {
      :more_common => it.likely - it.unknown_before > 0
      :less_common => it.likely + it.unknown_after < 0
      :no_change => it.likely == 0
        and before.sum(tally => tally.read) == before.sum(tally => tally.size)
        and after.sum(tally => tally.read) == after.sum(tally => tally.size)
      else => true
    }
  }
}

// How far a theme's share moved from one side to the other, and how sure that is.
import ./difference { difference, difference_is_possible, is_difference }
import ./estimate { Estimate, Tally, estimate, is_within_the_facts, per_review }
import ./interval

// The figures are all out of `whole`, which is 100 points. `likely` makes no guess about unknown
// groups. The range from `low` to `high` includes `unknown_before` at its foot, in case every such
// review of Before has the theme, and `unknown_after` at its top.
pub data Change {
  whole: Int,
  likely: Int,
  low: Int,
  high: Int,
  unknown_before: Int,
  unknown_after: Int,
  is_exact: Bool,
} where whole > 0 and low <= likely <= high

pub fn Change.has_unknown(self) -> Bool { @unknown_before > 0 or @unknown_after > 0 }

// This is the 95% range, as it's written and drawn. It's rounded outward to whole points.
pub fn Change.range_in_points(self) -> (Int, Int) {
  claim result.0 * @whole <= 100 * @low < (result.0 + 1) * @whole
  claim result.1 * @whole >= 100 * @high > (result.1 - 1) * @whole

  ((100 * @low).floor_div(@whole), (100 * @high).ceil_div(@whole))
}

// Returns none if either side has nothing read.
pub fn change_between(before: [Tally], after: [Tally]) -> Change? {
  claim (result is none) == (estimate(before) is none or estimate(after) is none)
  claim if result is some(it) { is_difference(it.likely, before, after) }
  claim if result is some(it) and estimate(before) is some(was) and estimate(after) is some(now) {
    is_honest(it, was, now)
  }

  (was, now) = (try estimate(before), try estimate(after))
  likely = difference(before, after)
  proof difference_is_possible(likely, before, after)

  // This subtracts the ends of the sides' ranges, as if both samples had the worst of luck.
  var low = min(likely, lowest_change(was, now)), high = max(likely, -lowest_change(now, was))

  // That's too cautious, except where a side's range stops only because the reviews that were read
  // allow no more. The truth often lies right at such an end, as when a lone complaint was dealt.
  // As for an estimate, the floats are only tested, and the limits on them are what's proved.
  if not starts_at_the_facts(now) and not ends_at_the_facts(was) {
    margins =
      ((now.likely - now.low) * was.population, (known_high(was) - was.likely) * now.population)
    low = likely
      - interval.joint_margin(margins, before, after).ceil().to_int_clamped(0, likely - low)
  }

  if not ends_at_the_facts(now) and not starts_at_the_facts(was) {
    margins =
      ((known_high(now) - now.likely) * was.population, (was.likely - was.low) * now.population)
    high =
      likely + interval.joint_margin(margins, before, after).ceil().to_int_clamped(0, high - likely)
  }

  unknown_before = was.unknown * per_review * now.population
  unknown_after = now.unknown * per_review * was.population
  Change {
    whole: was.population * now.population * per_review,
    likely,
    low: low - unknown_before,
    high: high + unknown_after,
    unknown_before,
    unknown_after,
    is_exact: was.read == was.population and now.read == now.population,
  }
}

// Returns the foot of one range minus the top of the other, leaving out unknown groups.
fn lowest_change(from: Estimate, to: Estimate) -> Int {
  proved require is_within_the_facts(from), is_within_the_facts(to)
  proved require from.population >= 0, to.population >= 0
  spec most = from.population - from.unknown - (from.read - from.hits)
  claim result >= true_change(most, from, to.hits, to)

  to.low * from.population - known_high(from) * to.population
}

fn known_high(it: Estimate) -> Int { it.high - it.unknown * per_review }

fn starts_at_the_facts(it: Estimate) -> Bool { it.low == it.hits * per_review }

fn ends_at_the_facts(it: Estimate) -> Bool {
  it.high == (it.population - it.read + it.hits) * per_review
}

spec fn is_honest(it: Change, was: Estimate, now: Estimate) -> Bool {
  (was_at_most, now_at_most) =
    (was.population - (was.read - was.hits), now.population - (now.read - now.hits))
  it.whole == 1000 * was.population * now.population
    // The range holds the estimate, even if a side's unknown reviews all have the theme.
    and it.unknown_before == -true_change(was.unknown, was, 0, now)
    and it.unknown_after == true_change(0, was, now.unknown, now)
    and it.low
      <= it.likely - it.unknown_before
      <= it.likely
      <= it.likely + it.unknown_after
      <= it.high
    // It goes no further than the reviews that were read allow.
    and true_change(was_at_most, was, now.hits, now) <= it.low
    and it.high <= true_change(was.hits, was, now_at_most, now)
    and it.is_exact == (was.read == was.population and now.read == now.population)
}

// This is the change if so many of each side's reviews really have the theme.
spec fn true_change(had: Int, was: Estimate, have: Int, now: Estimate) -> Int {
  1000 * (have * was.population - had * now.population)
}

pub table Outcome | label: Str {
  more_common     | "More common"
  less_common     | "Less common"
  no_change       | "No change"
  cant_tell       | "Can't tell yet"
  unknown         | "Unknown"
}

pub fn outcome_of(change: Change?) -> Outcome {
  claim match change {
    none => result == :unknown
    some(it) if it.is_exact => (result == :more_common) == (it.likely > 0)
      and (result == :less_common) == (it.likely < 0)
      and (result == :no_change) == (it.likely == 0)
    // A range that's written from 0 isn't wholly above it, so it has to clear a whole point.
    some(it) => (result == :more_common) == (100 * it.low >= it.whole)
      and (result == :less_common) == (100 * it.high <= -it.whole)
      and result != :no_change
      and result != :unknown
  }

  it = change else return :unknown
  (low, high) = if it.is_exact { (it.likely, it.likely) } else { it.range_in_points() }
  if low > 0 { return :more_common }
  if high < 0 { return :less_common }
  if it.is_exact { :no_change } else { :cant_tell }
}

// The team is never told of a rise or a fall that unknown groups could undo, nor that nothing has
// changed while a review is unread.
pub proof fn no_result_rests_on_a_guess(before: [Tally], after: [Tally]) {
  claim if change_between(before, after) returns some(it) and outcome_of(it) returns outcome {
    match outcome {
      :more_common => it.likely - it.unknown_before > 0
      :less_common => it.likely + it.unknown_after < 0
      :no_change => it.likely == 0
        and before.sum(tally => tally.read) == before.sum(tally => tally.size)
        and after.sum(tally => tally.read) == after.sum(tally => tally.size)
      else => true
    }
  }
}

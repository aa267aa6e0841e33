// The 95% interval around a weighted share.
//
// The textbook "share ± 2 standard errors" shrinks to nothing when a few reviews from each group
// happen to agree, which is usual for a rare complaint. So this is Wilson's interval, with a
// continuity correction, for the size of plain random sample that would be just as informative.
import ./estimate { Tally }

const z = 1.96

// With fewer cards than this, a sample's error comes in steps too coarse to make a bell curve.
const enough_cards = 10.0

// Returns the lowest and highest plausible share among the groups that have something read.
pub fn of(tallies: [Tally]) -> (F64, F64) {
  known = tallies.filter(tally => not tally.is_unknown())
  share = share_of(known)
  var (low, high) = pooled(known)

  // Pooling can hide thinly read groups in which a few reviews happened to miss the theme. So the
  // interval also stretches as far as their own doubt could move the total. That goes for each
  // group by itself, and together with all that are read at least as thinly.
  for tally in known {
    as_thin = known.filter(other => other.read * tally.size <= tally.read * other.size)
    parts: List<List<Tally>> = [[tally], as_thin]
    for part in parts {
      weight = size_of(part) / size_of(known)
      (own_low, own_high) = pooled(part)
      low = min(low, share - weight * (share_of(part) - own_low))
      high = max(high, share + weight * (own_high - share_of(part)))
    }
  }

  (low, high)
}

// Returns the margin of a difference, given one margin of each side. Two samples are seldom unlucky
// together, so it's the root of the sum of their squares, as in Newcombe's method. That assumes
// bell curves, so it moves toward their plain sum as either side runs short of cards.
pub fn joint_margin(margins: (Int, Int), before: [Tally], after: [Tally]) -> F64 {
  (one, other) = (F64(margins.0), F64(margins.1))
  shortage = max(0.0, 1.0 - min(cards_in_doubt(before), cards_in_doubt(after)) / enough_cards)
  (one * one + other * other + 2.0 * shortage * one * other).sqrt()
}

// Returns how many cards a sample's luck rests on. One counts for less if it stands for fewer
// reviews than the weightiest does, or if its group is nearly finished.
fn cards_in_doubt(tallies: [Tally]) -> F64 {
  var total = 0.0, heaviest = 1.0
  for tally in tallies.filter(it => 0 < it.read < it.size) {
    weight = F64(tally.size) / F64(tally.read)
    total += F64(tally.read) * weight * weight * unread_fraction(tally)
    heaviest = max(heaviest, weight)
  }

  total / (heaviest * heaviest)
}

fn size_of(known: [Tally]) -> F64 { F64(known.sum(tally => tally.size)) }

fn share_of(known: [Tally]) -> F64 {
  population = size_of(known)
  var share = 0.0
  for tally in known { share += F64(tally.size) / population * rate(tally) }

  share
}

fn pooled(known: [Tally]) -> (F64, F64) {
  (population, share) = (size_of(known), share_of(known))
  var leverage = 0.0, variance = 0.0
  for tally in known {
    weight = F64(tally.size) / population
    noise = weight * weight * unread_fraction(tally) / F64(tally.read)
    leverage += noise
    variance += noise * rate(tally) * (1.0 - rate(tally))
  }

  if leverage == 0.0 { return (share, share) }

  // The weights alone give one effective size (Kish's), and the variance that was seen gives
  // another. The second is smaller if the theme lies mostly in thinly read groups.
  by_weights = 1.0 / leverage
  by_variance = if variance > 0.0 { share * (1.0 - share) / variance } else { by_weights }
  size = min(by_weights, by_variance)
  (wilson_low(share, size), 1.0 - wilson_low(1.0 - share, size))
}

fn rate(tally: Tally) -> F64 { F64(tally.hits) / F64(tally.read) }

// This is the finite population correction, which is zero for a group that has been read in full.
fn unread_fraction(tally: Tally) -> F64 {
  if tally.read == tally.size { return 0.0 }
  F64(tally.size - tally.read) / F64(tally.size - 1)
}

fn wilson_low(share: F64, size: F64) -> F64 {
  corrected = share - 0.5 / size
  if corrected <= 0.0 { return 0.0 }

  pull = z * z / size
  spread = z * (corrected * (1.0 - corrected) / size + pull / (4.0 * size)).sqrt()
  (corrected + pull / 2.0 - spread) / (1.0 + pull)
}

// The sample: which reviews have been dealt, which of those have been read, and their marks.
import json { Json }
import ./marks { Mark }
import ./sides { Side }

// Where a review is: its group's position, and how far down that group's shuffled deck it lies.
pub data Place { group: Size, depth: Size }

pub data Card { place: Place, marks: List<Mark> = [] }

// `sizes` has the number of reviews in each group. The cards are in the order they were dealt, and
// the first `read_count` have been read. So there's no way to skip a card that looks dull.
pub type Sample {
  pub readonly sizes: List<Size> = [],
  pub readonly cards: List<Card> = [],
  pub readonly read_count: Size = 0,
}
  claim @read_count <= @cards.size
  claim every card in @cards {
    card.place.group < @sizes.size and card.place.depth < @sizes[card.place.group]
  }
  // Each group is dealt from the top of its deck, with no review passed over or dealt twice.
  // allow(slow-guard): a sample is no larger than one person can read.
  claim every at in 0..@cards.size {
    @cards[at].place.depth == count_from(@cards[..at], @cards[at].place.group)
  }
  // allow(slow-guard): the same goes here.
  claim every group in 0..@sizes.size { count_from(@cards, group) <= @sizes[group] }

// A saved sample that breaks one of those claims is refused when it's read.
pub Sample is Json

pub fn count_from(cards: [Card], group: Int) -> Size {
  cards.count(card => card.place.group == group)
}

pub fn Sample.new() -> Sample { Sample {} }

pub fn Sample.read_cards(self) -> [Card] { @cards[..@read_count] }

pub fn Sample.add_groups(edit self, sizes: [Size]) {
  claim identical(self, Sample { ..old self, sizes: @sizes }) and @sizes == old @sizes + sizes

  @sizes.extend(sizes)
}

// Nothing has changed, except that some unmarked cards may have been added at the end.
pub spec fn Sample.has_only_dealt_since(self, before: Sample) -> Bool {
  @sizes == before.sizes
    and @read_count == before.read_count
    and before.cards.is_prefix_of(@cards)
    and every at in before.cards.size..@cards.size { @cards[at].marks.is_empty() }
}

// Deals the top review of a group's deck, unless there are none left.
pub fn Sample.deal_from(edit self, group: Size) {
  require group < @sizes.size
  spec dealt = count_from(old @cards, group)
  claim @cards
    == if dealt < @sizes[group] {
      old @cards + [Card { place: Place { group, depth: dealt } }]
    } else {
      old @cards
    }

  claim @sizes == old @sizes and @read_count == old @read_count

  depth = count_from(@cards, group)
  if depth < @sizes[group] { @cards.push(Card { place: Place { group, depth } }) }
}

// Deals `count` more cards, or as many as are left.
pub fn Sample.deal(edit self, count: Size) {
  claim @has_only_dealt_since(old self)
  claim @cards.size == min(old @cards.size + count, @sizes.sum())
  claim @is_shared_by_size_from(old @cards.size)

  for done in 0..count {
    invariant @cards.size == old @cards.size + done

    proof cards_against_reviews(@cards, @sizes)
    dealt = List.filled_by(@sizes.size, group => count_from(@cards, group))
    @deal_from(neediest(@sizes, dealt) else return)
  }

  proof cards_against_reviews(@cards, @sizes)
}

// Each card from `start` on went to the group that needed it most. That leaves no choice, so
// nothing that was marked or searched for can steer a deal.
pub spec fn Sample.is_shared_by_size_from(self, start: Int) -> Bool {
  every at in start..@cards.size { is_neediest(@cards[at].place.group, @sizes, @cards[..at]) }
}

spec fn is_neediest(chosen: Int, sizes: [Size], cards: [Card]) -> Bool {
  opaque
  every rival in 0..sizes.size {
    rival == chosen
      or count_from(cards, rival) >= sizes[rival]
      or outranks(
        sizes[chosen],
        count_from(cards, chosen),
        sizes[rival],
        count_from(cards, rival),
        chosen > rival,
      )
  }
}

// A group comes first if it has more reviews for each card, or else if it's larger, or else later.
spec fn outranks(size: Int, dealt: Int, rival_size: Int, rival_dealt: Int, is_later: Bool) -> Bool {
  opaque
  if size * rival_dealt != rival_size * dealt { return size * rival_dealt > rival_size * dealt }
  if size != rival_size { size > rival_size } else { is_later }
}

// These groups have no more cards than reviews, and just as many once they've all been dealt out.
proof fn cards_against_reviews(cards: [Card], sizes: [Size]) {
  require every group in 0..sizes.size { count_from(cards, group) <= sizes[group] }

  spec in_groups = cards.count(card => card.place.group < sizes.size)
  claim in_groups <= sizes.sum()
  claim (in_groups == sizes.sum())
    == every group in 0..sizes.size { count_from(cards, group) == sizes[group] }

  if sizes.size > 0 {
    last = sizes.size - 1
    cards_against_reviews(cards, sizes[..last])
  }
}

// Returns the group in which each dealt card has to stand for the most reviews, or the largest of
// those that have no card yet. It never sees a mark, so what has been found can't steer the sample.
fn neediest(sizes: [Size], dealt: [Size]) -> Size? {
  require sizes.size == dealt.size
  claim (result is none) == every group in 0..sizes.size { dealt[group] >= sizes[group] }
  claim if result is some(chosen) { chosen < sizes.size and dealt[chosen] < sizes[chosen] }

  // No group gets a second card while another is waiting for its first.
  claim if result is some(chosen) and dealt[chosen] > 0 {
    every group in 0..sizes.size { dealt[group] > 0 or sizes[group] == 0 }
  }

  claim if result is some(chosen) { leads(chosen, sizes, dealt, sizes.size) }

  var best: Size? = none
  for group in 0..sizes.size {
    invariant if best is some(chosen) {
      chosen < group and dealt[chosen] < sizes[chosen] and leads(chosen, sizes, dealt, group)
    }

    invariant if best is none {
      every other in 0..group { dealt[other] >= sizes[other] }
    }

    if dealt[group] >= sizes[group] { continue }
    rival = best else group
    (ours, theirs) = (sizes[group] * dealt[rival], sizes[rival] * dealt[group])
    if ours > theirs or (ours == theirs and sizes[group] >= sizes[rival]) { best = group }
  }

  best
}

spec fn leads(chosen: Int, sizes: [Size], dealt: [Size], among: Int) -> Bool {
  every rival in 0..among {
    rival == chosen
      or dealt[rival] >= sizes[rival]
      or outranks(sizes[chosen], dealt[chosen], sizes[rival], dealt[rival], chosen > rival)
  }
}

// Deals `count` more cards for a comparison, or as many as its sides have left. `sides` has the
// side of each group.
pub fn Sample.deal_between(edit self, sides: [Side?], count: Size) {
  require sides.size == @sizes.size
  claim @has_only_dealt_since(old self)
  claim @is_shared_by_side_from(old @cards.size, sides, count)

  (before, after) = (sizes_on(:before, sides, @sizes), sizes_on(:after, sides, @sizes))
  for done in 0..count {
    invariant @cards.size == old @cards.size + done
    invariant @is_shared_by_side_from(old @cards.size, sides, done)

    dealt = List.filled_by(@sizes.size, group => count_from(@cards, group))
    next = if cards_on(:before, sides, @cards) < cards_on(:after, sides, @cards) {
      neediest(before, dealt) else neediest(after, dealt)
    } else {
      neediest(after, dealt) else neediest(before, dealt)
    }

    chosen = next else return
    prove is_due(chosen, sides, @sizes, @cards)
    @deal_from(chosen)
  }
}

// A group that's not on the side is given no reviews, so it's never dealt from.
fn sizes_on(side: Side, sides: [Side?], sizes: [Size]) -> List<Size> {
  claim result.size == sizes.size and every group in 0..sizes.size {
    result[group] == if sides[group] == side { sizes[group] } else { 0 }
  }

  List.filled_by(sizes.size, group => if sides[group] == side { sizes[group] } else { Size(0) })
}

fn cards_on(side: Side, sides: [Side?], cards: [Card]) -> Size {
  cards.count(card => sides[card.place.group] == side)
}

// There are `count` cards from `start` on, unless both sides ran out, and each went where it was
// due.
pub spec fn Sample.is_shared_by_side_from(self, start: Int, sides: [Side?], count: Int) -> Bool {
  has_run_out = every group in 0..@sizes.size {
    sides[group] is none or count_from(@cards, group) == @sizes[group]
  }

  (@cards.size == start + count or (@cards.size < start + count and has_run_out))
    and every at in start..@cards.size {
      is_due(@cards[at].place.group, sides, @sizes, @cards[..at])
    }
}

// Any other group with reviews left is in neither, or is behind this one on its own side, or is on
// a side that has had more cards. After wins a tie.
spec fn is_due(chosen: Int, sides: [Side?], sizes: [Size], cards: [Card]) -> Bool {
  opaque
  before = cards.count(card => sides[card.place.group] == Side.before)
  after = cards.count(card => sides[card.place.group] == Side.after)
  sides[chosen] is not none and every rival in 0..sizes.size {
    rival == chosen
      or sides[rival] is none
      or count_from(cards, rival) >= sizes[rival]
      or if sides[rival] == sides[chosen] {
        outranks(
          sizes[chosen],
          count_from(cards, chosen),
          sizes[rival],
          count_from(cards, rival),
          chosen > rival,
        )
      } else {
        (sides[chosen] == Side.after) == (after <= before)
      }
  }
}

// Counts a card as read, if it's the next one. Finishing the same card twice does nothing.
pub fn Sample.finish(edit self, card: Int) {
  claim @sizes == old @sizes and @cards == old @cards
  claim @read_count
    == if card == old @read_count and card < @cards.size { card + 1 } else { old @read_count }

  if card == @read_count and card < @cards.size { @read_count += 1 }
}

pub fn Sample.set_marks(edit self, card: Size, take marks: List<Mark>) {
  require card < @cards.size
  claim @sizes == old @sizes and @read_count == old @read_count
  claim @cards.size == old @cards.size and @cards[card].marks == old marks
  claim every at in 0..@cards.size {
    @cards[at].place == (old @cards)[at].place and (at == card or @cards[at] == (old @cards)[at])
  }

  @cards[card].marks = marks
}

// This says the harm in its own words, so it would catch a slip in `count_from`.
pub proof fn no_review_is_dealt_twice(sample: Sample, earlier: Size, later: Size) {
  require earlier < later < sample.cards.size
  claim sample.cards[earlier].place != sample.cards[later].place

  prove sample.cards[..later] == sample.cards[..earlier + 1] + sample.cards[earlier + 1..later]
}

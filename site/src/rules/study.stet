// A study is all that the page knows about one launch.
import ./groups { Group, Grouping, Review, shuffled_groups }
import ./marks { Mark, Theme, is_same_topic }
import ./offers { offer_for }
import ./sample { Place, Sample, count_from }
import ./sides { Side, side_of }

// How the reader came to a review: as a card of the sample, or by searching for it.
pub type Source = dealt(card: Size) | searched(Place)

// `clippings` has the marks that were made after a search. They're kept apart from the sample, even
// for a review that's in both, and estimates are worked out from the sample alone. `sides` has
// the versions that are being compared, by name.
pub type Study {
  pub readonly grouping: Grouping,
  pub readonly groups: List<Group> = [],
  pub readonly sample: Sample = Sample(),
  pub readonly clippings: Map<Place, List<Mark>> = Map(),
  pub readonly sides: Map<Text, Side> = Map(),
}
  // The sizes that weight the estimates are the groups' true sizes.
  claim @sample.sizes == @groups.map(group => group.deck.size)
  claim every group in @groups { group.deck.size > 0 }
  claim every place, _ in @clippings { has_place(@groups, place) }
  // No change, now or in future, reshuffles a deck, takes back a card or finishes two at once.
  claim every method { follows(old self, self) }

fn has_place(groups: [Group], place: Place) -> Bool {
  place.group < groups.size and place.depth < groups[place.group].deck.size
}

spec fn follows(before: Study, after: Study) -> Bool {
  (was, now) = (before.sample, after.sample)
  before.groups.is_prefix_of(after.groups)
    and was.cards.size <= now.cards.size
    and (every at in 0..was.cards.size { now.cards[at].place == was.cards[at].place })
    and was.read_count <= now.read_count <= was.read_count + 1
}

pub fn Study.new(grouping: Grouping) -> Study { Study { grouping } }

pub fn Study.size(self) -> Int { @sample.sizes.sum() }

pub fn Study.batch_count(self) -> Int { @groups.last()?.label.batch else 0 }

pub fn Study.review_at(self, place: Place) -> read Review { @groups[place.group].deck[place.depth] }

pub fn Study.place_of(self, source: Source) -> Place {
  match source {
    :dealt(card) => @sample.cards[card].place
    :searched(place) => place
  }
}

// The new reviews get groups of their own, and nothing that has been dealt or read is disturbed.
pub fn Study.add_batch(edit self, reviews: [Review], seed: Int) {
  claim @groups
    == old @groups + shuffled_groups(reviews, @grouping, (old self).batch_count() + 1, seed)
  claim @sample.cards == old @sample.cards and @sample.read_count == old @sample.read_count
  claim @sample.sizes.sum() == old @sample.sizes.sum() + reviews.size
  claim @grouping == old @grouping and identical(@clippings, old @clippings)
  claim identical(@sides, old @sides)

  added = shuffled_groups(reviews, @grouping, @batch_count() + 1, seed)
  @sample.add_groups(added.map(group => group.deck.size))
  @groups.extend(added)
}

pub fn Study.deal(edit self, count: Size) {
  claim identical(self, Study { ..old self, sample: @sample })
  claim @sample.has_only_dealt_since(old @sample)
  claim @sample.cards.size == min(old @sample.cards.size + count, @sample.sizes.sum())
  claim @sample.is_shared_by_size_from(old @sample.cards.size)

  @sample.deal(count)
}

pub fn Study.deal_from(edit self, group: Size, count: Size) {
  require group < @groups.size
  spec before = old @sample.cards
  claim identical(self, Study { ..old self, sample: @sample })
  claim @sample.has_only_dealt_since(old @sample)
  claim @sample.cards.size
    == before.size + min(count, @groups[group].deck.size - count_from(before, group))
  claim every at in before.size..@sample.cards.size { @sample.cards[at].place.group == group }

  for _ in 0..count { @sample.deal_from(group) }
}

pub fn Study.deal_for_comparison(edit self, count: Size) {
  claim identical(self, Study { ..old self, sample: @sample })
  claim @sample.has_only_dealt_since(old @sample)
  claim @sample.is_shared_by_side_from(
    old @sample.cards.size,
    @groups.map(group => side_of(group, @sides)),
    count,
  )

  @sample.deal_between(@groups.map(group => side_of(group, @sides)), count)
}

// A side of none is neither. Every estimate comes from the sample, which stays just as it was.
pub fn Study.set_side(edit self, version: Str, side: Side?) {
  claim identical(self, Study { ..old self, sides: @sides })
  claim @sides.get(version) == side
  claim every other: Text {
    other == version or @sides.get(other) == (old @sides).get(other)
  }

  if side is some(chosen) { @sides[version] = chosen } else { @sides.swap_remove(version) }
}

// Only the next card can be finished, and then it alone is counted.
pub fn Study.finish(edit self, card: Int) {
  spec is_next = card == old @sample.read_count and card < old @sample.cards.size
  claim identical(self, Study { ..old self, sample: @sample })
  claim @sample.cards == old @sample.cards
  claim @sample.read_count == old @sample.read_count + if is_next { 1 } else { 0 }

  @sample.finish(card)
}

pub fn Study.marks_from(self, source: Source) -> List<Mark> {
  claim result == marks_of(self, source)

  match source {
    :dealt(card) => @sample.cards[card].marks
    :searched(place) => @clippings.get(place) else []
  }
}

// A card never shows what was marked on the same review after a search.
spec fn marks_of(study: Study, source: Source) -> [Mark] {
  match source {
    :dealt(card) => study.sample.cards[card].marks
    :searched(place) => study.clippings.get(place) else []
  }
}

// Nothing differs but one review's marks. If it was searched for, the sample is just as it was.
spec fn differs_only_at(source: Source, before: Study, after: Study) -> Bool {
  differs_only_in_marks(before, after) and match source {
    :dealt(card) => identical(after.clippings, before.clippings)
      and every at in 0..after.sample.cards.size {
        at == card or after.sample.cards[at] == before.sample.cards[at]
      }
    :searched(place) => identical(after.sample, before.sample) and every other: Place {
      other == place or after.clippings.get(other) == before.clippings.get(other)
    }
  }
}

// `follows` adds that each card is still the same review.
spec fn differs_only_in_marks(before: Study, after: Study) -> Bool {
  after.grouping == before.grouping
    and after.groups == before.groups
    and identical(after.sides, before.sides)
    and after.sample.cards.size == before.sample.cards.size
    and after.sample.read_count == before.sample.read_count
}

fn Study.set_marks(edit self, source: Source, take marks: List<Mark>) {
  claim differs_only_at(source, old self, self)
  claim marks_of(self, source) == old marks

  match source {
    :dealt(card) => @sample.set_marks(card, marks)
    :searched(place) if has_place(@groups, place) => @clippings[place] = marks
    :searched(_) => panic("a search only finds the study's own reviews")
  }
}

// Making the same mark twice adds it once.
pub fn Study.add_mark(edit self, source: Source, mark: Mark) {
  spec earlier = marks_of(old self, source)
  claim differs_only_at(source, old self, self)
  claim marks_of(self, source) == if earlier.has(mark) { earlier } else { earlier + [mark] }

  marks = @marks_from(source)
  if not marks.has(mark) { @set_marks(source, marks + [mark]) }
}

// Gives a card the marks that it's offered, if there are any.
pub fn Study.take_offer(edit self, card: Size) {
  require card < @sample.cards.size
  spec before = old self
  spec was = before.sample.cards[card]
  claim differs_only_at(:dealt(card), before, self)
  claim @sample.cards[card].marks
    == if was.marks.is_empty() { offer_for(before, card) } else { was.marks }

  // A press never counts a review under anything that the reader didn't find in those very words.
  claim every mark in @sample.cards[card].marks {
    was.marks.has(mark) or any other in before.sample.read_cards() {
      other.marks.has(mark)
        and before.review_at(other.place).text == before.review_at(was.place).text
    }
  }

  offer = offer_for(self, card)
  if not offer.is_empty() { @set_marks(:dealt(card), offer) }
}

pub fn Study.remove_mark(edit self, source: Source, mark: Mark) {
  claim differs_only_at(source, old self, self)
  claim marks_of(self, source) == marks_of(old self, source).filter(other => other != mark)

  @set_marks(source, @marks_from(source).filter(other => other != mark))
}

// If `to` is already a topic, this merges the two.
pub fn Study.rename_topic(edit self, from: Str, to: Str) {
  claim differs_only_in_marks(old self, self)
  claim every at in 0..@sample.cards.size {
    is_refiled((old @sample.cards)[at].marks, @sample.cards[at].marks, from, to)
  }

  claim @clippings.keys() == old @clippings.keys()
  claim every place, marks in old @clippings { is_refiled(marks, @clippings[place], from, to) }

  for card in 0..@sample.cards.size {
    @sample.set_marks(card, refiled(@sample.cards[card].marks, from, to))
  }

  for _, edit marks in @clippings { marks = refiled(marks, from, to) }
}

// Every mark keeps its words and its verdict, and only those of that one topic move.
spec fn is_refiled(before: [Mark], after: [Mark], from: Str, to: Str) -> Bool {
  after.size == before.size and every at, was in before {
    now = after[at]
    (now.feature, now.judgment, now.theme.verdict) == (was.feature, was.judgment, was.theme.verdict)
      and if is_same_topic(was.theme.topic, from) { now.theme.topic == to } else { now == was }
  }
}

fn refiled(marks: [Mark], from: Str, to: Str) -> List<Mark> {
  marks.map(mark => {
    topic: Text = if is_same_topic(mark.theme.topic, from) { to } else { mark.theme.topic }
    Mark { ..mark, theme: Theme { ..mark.theme, topic } }
  })
}

// A study is saved in two parts, so that a new mark doesn't rewrite thousands of reviews.
pub data Decks { grouping: Grouping, groups: List<Group> }
pub data Work { sample: Sample, clippings: Map<Place, List<Mark>>, sides: Map<Text, Side> = Map() }

pub fn Study.decks(self) -> Decks { Decks { grouping: @grouping, groups: @groups } }

pub fn Study.work(self) -> Work {
  Work { sample: @sample, clippings: @clippings, sides: @sides }
}

// A tab may save its work just before it hears of another tab's batch. That work is still sound,
// and the batch's groups join it with nothing dealt.
pub fn Work.catch_up(edit self, decks: Decks) {
  spec true_sizes = decks.groups.map(group => group.deck.size)
  spec was = old @sample.sizes
  claim @sample.sizes == if was.is_prefix_of(true_sizes) { true_sizes } else { was }
  claim @sample.cards == old @sample.cards and @sample.read_count == old @sample.read_count
  claim identical(@clippings, old @clippings) and identical(@sides, old @sides)

  sizes = decks.groups.map(group => Size(group.deck.size))
  known = @sample.sizes.size
  if known <= sizes.size and sizes[..known] == @sample.sizes { @sample.add_groups(sizes[known..]) }
}

// Returns none if the work was done on other reviews, or a group is empty.
pub fn Study.restore(decks: Decks, work: Work) -> Study? {
  claim if result is some(study) { study.decks() == decks and study.work() == work }
  claim (result is not none)
    == (work.sample.sizes == decks.groups.map(group => group.deck.size)
      and (every group in decks.groups { group.deck.size > 0 })
      and every place, _ in work.clippings { has_place(decks.groups, place) })

  sizes = decks.groups.map(group => group.deck.size)
  if work.sample.sizes != sizes or sizes.has(0) { return none }
  for place, _ in work.clippings {
    if place.depth >= try sizes.get(place.group) { return none }
  }

  Study {
    grouping: decks.grouping,
    groups: decks.groups,
    sample: work.sample,
    clippings: work.clippings,
    sides: work.sides,
  }
}

// No change can leave a study in a state that would be refused when the page next opens.
pub proof fn every_study_can_be_restored(study: Study) {
  claim Study.restore(study.decks(), study.work()) == study
}

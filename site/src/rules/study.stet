// A study is all that the page knows about one launch.
import ./groups { Group, Grouping, Review, shuffled_groups }
import ./marks { Mark, Theme }
import ./sample { Place, Sample }

// How the reader came to a review: as a card of the sample, or by searching for it.
pub type Source = dealt(card: Size) | searched(Place)

// `clippings` has the marks that were made after a search. They're kept apart from the sample, even
// for a review that's in both, and estimates are worked out from the sample alone.
pub type Study {
  pub readonly grouping: Grouping,
  pub readonly groups: List<Group> = [],
  pub readonly sample: Sample = Sample(),
  pub readonly clippings: Map<Place, List<Mark>> = Map(),
}
  // The sizes that weight the estimates are the groups' true sizes.
  claim @sample.sizes == @groups.map(group => group.deck.size)

pub fn Study.new(grouping: Grouping) -> Study { Study { grouping } }

pub fn Study.size(self) -> Int { @sample.sizes.sum() }

pub fn Study.batch_count(self) -> Int { @groups.last()?.label.batch else 0 }

pub fn Study.review_at(self, place: Place) -> read Review { @groups[place.group].deck[place.depth] }

pub fn Study.place_of(self, source: Source) -> Place {
  match source {
    :dealt(card) => @sample.cards[card].place
    :searched(place) => place
  }
}

// The new reviews get groups of their own, and nothing that has been dealt or read is disturbed.
pub fn Study.add_batch(edit self, reviews: [Review], seed: Int) {
  claim @groups
    == old @groups + shuffled_groups(reviews, @grouping, (old self).batch_count() + 1, seed)
  claim @sample.cards == old @sample.cards and @sample.read_count == old @sample.read_count

  added = shuffled_groups(reviews, @grouping, @batch_count() + 1, seed)
  @sample.add_groups(added.map(group => group.deck.size))
  @groups.extend(added)
}

pub fn Study.deal(edit self, count: Size) { @sample.deal(count) }

pub fn Study.deal_from(edit self, group: Size, count: Size) {
  require group < @groups.size

  for _ in 0..count { @sample.deal_from(group) }
}

pub fn Study.finish(edit self, card: Int) { @sample.finish(card) }

pub fn Study.marks_from(self, source: Source) -> List<Mark> {
  match source {
    :dealt(card) => @sample.cards[card].marks
    :searched(place) => @clippings.get(place) else []
  }
}

fn Study.set_marks(edit self, source: Source, take marks: List<Mark>) {
  // Nothing that's done to a review that was searched for reaches the sample.
  claim if source is :searched(_) { identical(@sample, old @sample) }
  claim @marks_from(source) == old marks

  match source {
    :dealt(card) => @sample.set_marks(card, marks)
    :searched(place) => @clippings[place] = marks
  }
}

// Making the same mark twice adds it once.
pub fn Study.add_mark(edit self, source: Source, mark: Mark) {
  claim if source is :searched(_) { identical(@sample, old @sample) }
  claim @marks_from(source).has(mark)

  marks = @marks_from(source)
  if not marks.has(mark) { @set_marks(source, marks + [mark]) }
}

pub fn Study.remove_mark(edit self, source: Source, mark: Mark) {
  claim if source is :searched(_) { identical(@sample, old @sample) }

  @set_marks(source, @marks_from(source).filter(other => other != mark))
}

// If `to` is already a topic, this merges the two.
pub fn Study.rename_topic(edit self, from: Str, to: Str) {
  for card in 0..@sample.cards.size {
    @sample.set_marks(card, refiled(@sample.cards[card].marks, from, to))
  }

  for _, edit marks in @clippings { marks = refiled(marks, from, to) }
}

fn refiled(marks: [Mark], from: Str, to: Str) -> List<Mark> {
  marks.map(mark => {
    topic: Text = if mark.theme.topic == from { to } else { mark.theme.topic }
    Mark { ..mark, theme: Theme { ..mark.theme, topic } }
  })
}

// A study is saved in two parts, so that a new mark doesn't rewrite thousands of reviews.
pub data Decks { grouping: Grouping, groups: List<Group> }
pub data Work { sample: Sample, clippings: Map<Place, List<Mark>> }

pub fn Study.decks(self) -> Decks { Decks { grouping: @grouping, groups: @groups } }

pub fn Study.work(self) -> Work { Work { sample: @sample, clippings: @clippings } }

// Returns none if the work was done on other reviews, or a group is empty.
pub fn Study.restore(decks: Decks, work: Work) -> Study? {
  claim if result is some(study) { study.decks() == decks and study.work() == work }

  sizes = decks.groups.map(group => group.deck.size)
  if work.sample.sizes != sizes or sizes.has(0) { return none }
  for place, _ in work.clippings {
    if place.depth >= try sizes.get(place.group) { return none }
  }

  Study {
    grouping: decks.grouping,
    groups: decks.groups,
    sample: work.sample,
    clippings: work.clippings,
  }
}

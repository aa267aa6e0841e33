// Reviews, and the groups that they're sampled from.
import random

pub type Stars = Int where 1 <= it <= 5

// `version` is empty if the store didn't give one.
pub data Review { stars: Stars, version: Text, text: Text }

pub type Grouping = version_and_stars | stars_only

// What a group's reviews have in common. Each paste is a batch with groups of its own, since a
// sample that was dealt before a review arrived can't speak for it. `version` is none if the
// reviews are grouped by their stars alone.
pub data Label { batch: Int, version: Text?, stars: Stars }

// The deck is shuffled once, when the group is made, and is always dealt from the top.
pub data Group { label: Label, deck: List<Review> }

pub fn label_of(review: Review, grouping: Grouping, batch: Int) -> Label {
  claim result.batch == batch and result.stars == review.stars
  claim result.version == if grouping == :stars_only { none } else { some(review.version) }

  version: Text? = match grouping {
    :version_and_stars => review.version
    :stars_only => none
  }

  Label { batch, version, stars: review.stars }
}

// Sorts a batch of reviews into groups, and shuffles each of them.
pub fn shuffled_groups(
  reviews: [Review],
  grouping: Grouping,
  batch: Int,
  seed: Int,
) -> List<Group> {
  // A group holds just the reviews that have its label, and every review has exactly one group.
  claim every group in result {
    is_permutation(group.deck, reviews.filter(it => label_of(it, grouping, batch) == group.label))
  }

  claim every review in reviews {
    any group in result { group.label == label_of(review, grouping, batch) }
  }

  claim every later in 0..result.size {
    every earlier in 0..later { result[earlier].label != result[later].label }
  }

  claim result.sum(group => group.deck.size) == reviews.size
  claim every group in result { group.deck.size > 0 }

  sorted = reviews.group_by(it => label_of(it, grouping, batch))
  proof sum_by_groups(reviews, it => label_of(it, grouping, batch), sorted, _ => 1)
  prove sorted.values().sum(deck => deck.size) == reviews.size
  var rng = random.new(seed), groups = List<Group>()
  for label, alike in sorted {
    invariant groups.map(it => it.label) == sorted.keys()[..groups.size]
    invariant groups.sum(it => it.deck.size) == sorted.values()[..groups.size].sum(it => it.size)

    var deck = alike
    rng.shuffle(edit deck)
    groups.push(Group { label, deck })
  }

  groups
}

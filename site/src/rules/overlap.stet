// What a paste adds to a study, when some of its reviews match ones that were pasted before.
import ./groups { Group, Review }
import ./rows { with_plain_breaks }

// Returns the reviews as they'd be read now. An older study may still have a file's line breaks.
pub fn pasted_before(groups: [Group]) -> List<Review> {
  groups.flat_map(group => group.deck).map(it => Review { ..it, text: with_plain_breaks(it.text) })
}

// The text can't say whether a match is the same review or another player's, so the reader does.
pub table PasteKind | text: Str {
  includes_earlier  | "It includes reviews that I've pasted before"
  only_new          | "It has only new reviews"
}

// `fresh` is what's left of `pasted` once its matches are skipped.
pub type Overlap { pasted: List<Review>, fresh: List<Review> }

pub fn Overlap.new(reviews: [Review], earlier: [Review]) -> Overlap {
  Overlap { pasted: reviews, fresh: without_matches(reviews, earlier) }
}

pub fn Overlap.match_count(self) -> Int { @pasted.size - @fresh.size }

pub fn Overlap.added_by(self, kind: PasteKind) -> [Review] {
  match kind {
    :includes_earlier => @fresh
    :only_new => @pasted
  }
}

// Returns the reviews that the paste adds, or none until the reader has said which kind it is.
pub fn Overlap.reviews_to_add(self, kind: PasteKind?) -> List<Review>? {
  if kind is none and @match_count() > 0 { return none }
  @added_by(kind else :only_new)
}

pub proof fn only_the_reader_skips_a_match(reviews: [Review], earlier: [Review], kind: PasteKind?) {
  spec to_add = Overlap(reviews, earlier).reviews_to_add(kind)
  claim (to_add is none) == (kind is none and any it in reviews { earlier.has(it) })
  claim if to_add is some(added) and kind == :includes_earlier {
    every it: Review {
      added.count_of(it) == max(0, reviews.count_of(it) - earlier.count_of(it))
    }
  }

  // No player's review is lost without the reader's word.
  claim if to_add is some(added) and kind != :includes_earlier { added == reviews }
}

// Returns the reviews that aren't among `earlier`. Each earlier one cancels just one that's the
// same, since many players really do write only "Great game".
fn without_matches(reviews: [Review], earlier: [Review]) -> List<Review> {
  claim every it: Review {
    result.count_of(it) == max(0, reviews.count_of(it) - earlier.count_of(it))
  }

  claim (result.size < reviews.size) == any it in reviews { earlier.has(it) }

  var unmatched = Map<Review, Int>(), fresh = List<Review>()
  for at, review in earlier {
    invariant every it: Review { (unmatched.get(it) else 0) == earlier[..at].count_of(it) }

    unmatched.get_or_insert(review, 0) += 1
  }

  for at, review in reviews {
    invariant every it: Review {
      surplus = reviews[..at].count_of(it) - earlier.count_of(it)
      fresh.count_of(it) == max(0, surplus) and (unmatched.get(it) else 0) == max(0, -surplus)
    }

    if edit unmatched.get(review) is some(count) and count > 0 {
      count -= 1
    } else {
      fresh.push(review)
    }
  }

  fresh
}

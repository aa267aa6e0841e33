// Small studies for the rules' tests.
import ./groups { Review, Stars }
import ./marks { Mark, Span, Theme }
import ./study { Study }

pub const crashes = Theme { topic: "Crashes", verdict: :complaint }
pub const art = Theme { topic: "Art", verdict: :praise }

pub fn alike(count: Size, stars: Stars, version: Str = "1.0") -> List<Review> {
  List.filled_by(count, n => Review { stars, version, text: "Review {n} with {stars} stars." })
}

// `at` tells two marks of one theme apart.
pub fn mark(theme: Theme, at: Size = 0) -> Mark {
  span = Span { start: at, end: at + 1 }
  Mark { theme, feature: span, judgment: span }
}

pub fn study_of(reviews: [Review]) -> Study {
  var study = Study(:version_and_stars)
  study.add_batch(reviews, 1)
  study
}

// Deals one more card from the group, marks it and finishes it.
pub fn read_from(edit study: Study, group: Size, marks: [Mark]) {
  card = study.sample.cards.size
  study.deal_from(group, 1)
  for it in marks { study.add_mark(:dealt(card), it) }
  study.finish(card)
}

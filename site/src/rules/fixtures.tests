// Small studies, reports and comparisons for the rules' tests.
import ./comparison { Comparison, comparison_of }
import ./groups { Review, Stars }
import ./marks { Mark, Span, Theme }
import ./report { Report, report_of }
import ./sample { Place }
import ./study { Study }

pub const crashes = Theme { topic: "Crashes", verdict: :complaint }
pub const art = Theme { topic: "Art", verdict: :praise }

pub fn alike(count: Size, stars: Stars, version: Str = "1.0") -> List<Review> {
  List.filled_by(count, n => Review { stars, version, text: "Review {n} with {stars} stars." })
}

// `at` tells two marks of one theme apart.
pub fn mark(theme: Theme, at: Size = 0) -> Mark {
  span = Span { start: at, end: at + 1 }
  Mark { theme, feature: span, judgment: span }
}

pub fn study_of(reviews: [Review]) -> Study {
  var study = Study(:version_and_stars)
  study.add_batch(reviews, 1)
  study
}

// Deals one more card from the group, marks it and finishes it.
pub fn read_from(edit study: Study, group: Size, marks: [Mark]) {
  card = study.sample.cards.size
  study.deal_from(group, 1)
  for it in marks { study.add_mark(:dealt(card), it) }
  study.finish(card)
}

// The one review is marked from end to end on its card, and also after a search.
pub fn report_quoting(text: Str) -> Report {
  var study = study_of([Review { stars: 1, version: "1.10", text }])
  read_from(edit study, 0, [
    Mark { ..mark(crashes), judgment: mark(crashes, at: text.size - 1).judgment },
  ])
  study.add_mark(:searched(Place { group: 0, depth: 0 }), mark(crashes))
  report_of(study, 3, true)
}

// Before's one review has these marks, and none of After's three has been read.
pub fn compared_with(version: Str, marks: [Mark]) -> Comparison {
  var study = study_of(alike(1, 1, version: "1.10") + alike(3, 1, version: version))
  study.set_side("1.10", :before)
  study.set_side(version, :after)
  read_from(edit study, 0, marks)
  comparison_of(study) else panic("both sides have a version")
}

// Before's one review has the theme, and none of the 99 that were read of After's 100 does.
pub fn steep_fall(theme: Theme) -> Comparison {
  var study = study_of(alike(1, 1, version: "1.0") + alike(100, 1, version: "1.1"))
  study.set_side("1.0", :before)
  study.set_side("1.1", :after)
  read_from(edit study, 0, [mark(theme)])
  for _ in 0..99 { read_from(edit study, 1, []) }
  comparison_of(study) else panic("both sides have a version")
}

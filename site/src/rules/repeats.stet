// Players say the same things, so a card may be offered the marks that its text has had before.
import ./marks { Mark }
import ./study { Study }

// Returns the marks that a card can be given with one press, which is an empty list if there's no
// offer. They come from finished cards alone, since what's marked after a search mustn't be
// counted.
pub fn offer_for(study: Study, card: Size) -> List<Mark> {
  require card < study.sample.cards.size

  blank = study.sample.cards[card]
  if not blank.marks.is_empty() { return [] }

  text = study.review_at(blank.place).text
  originals = study.sample.read_cards()
    .filter(other => not other.marks.is_empty() and study.review_at(other.place).text == text)

  // The marks' order doesn't matter, and merging two topics can leave a card with one mark twice.
  marks = Set.of((originals.first() else return []).marks)
  if originals.all(other => Set.of(other.marks).same_as(marks)) { marks.into_list() } else { [] }
}

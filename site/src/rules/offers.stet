// Players say the same things, so a card may be offered the marks that its text has had before.
import ./marks { Mark }
import ./sample { Card }
import ./study { Study }

// Returns the marks that a card can be given with one press, which is an empty list if there's no
// offer. They come from finished cards alone, since what's marked after a search mustn't be
// counted.
pub fn offer_for(study: Study, card: Size) -> List<Mark> {
  require card < study.sample.cards.size
  spec cards = study.sample.cards
  spec finished = cards[..study.sample.read_count]
  claim (not result.is_empty())
    == (cards[card].marks.is_empty()
      and (any original in finished { is_original(study, original, card) })
      and every one in finished {
        every other in finished {
          not (is_original(study, one, card) and is_original(study, other, card))
            or are_alike(one.marks, other.marks)
        }
      })

  claim result.is_empty() or every original in finished {
    not is_original(study, original, card) or are_alike(result, original.marks)
  }

  claim every later in 0..result.size {
    every earlier in 0..later { result[earlier] != result[later] }
  }

  blank = study.sample.cards[card]
  if not blank.marks.is_empty() { return [] }

  text = study.review_at(blank.place).text
  originals = study.sample.read_cards()
    .filter(other => not other.marks.is_empty() and study.review_at(other.place).text == text)

  // The marks' order doesn't matter, and merging two topics can leave a card with one mark twice.
  marks = Set.of((originals.first() else return []).marks)
  if originals.all(other => has_just(other, marks)) { marks.into_list() } else { [] }
}

fn has_just(card: Card, marks: Set<Mark>) -> Bool {
  claim result == every mark: Mark { card.marks.has(mark) == marks.has(mark) }

  card.marks.all(mark => marks.has(mark)) and marks.all(mark => card.marks.has(mark))
}

spec fn text_on(study: Study, card: Card) -> Str {
  study.groups[card.place.group].deck[card.place.depth].text
}

spec fn is_original(study: Study, other: Card, card: Int) -> Bool {
  not other.marks.is_empty() and text_on(study, other) == text_on(study, study.sample.cards[card])
}

spec fn are_alike(ours: [Mark], theirs: [Mark]) -> Bool {
  (every mark in ours { theirs.has(mark) }) and every mark in theirs { ours.has(mark) }
}

// Whatever has been marked after searches, a card is offered the same marks.
pub proof fn searches_offer_nothing_to_a_card(one: Study, other: Study, card: Size) {
  require identical(one.groups, other.groups), identical(one.sample, other.sample)
  require card < one.sample.cards.size
  claim if offer_for(one, card) returns ours and offer_for(other, card) returns theirs {
    ours == theirs
  }
}

import ./fixtures { art, crashes, mark, study_of }
import ./groups { Review }
import ./marks { Span, Theme }

const said = "Café crashes"
const complaint = mark(crashes)
const praise = mark(art, at: 1)

// Each card has a batch, a version and stars of its own. All but the last `unread` are finished.
fn study_with(cards: [(Str, List<Mark>)], unread: Size = 1) -> Study {
  var study = Study(:version_and_stars)
  for card, (text, marks) in cards {
    study.add_batch([Review { stars: card % 5 + 1, version: "1.{card}", text }], 1)
    study.deal(1)
    for it in marks { study.add_mark(:dealt(card), it) }
    if card + unread < cards.size { study.finish(card) }
  }

  study
}

// Returns what a fresh card is offered, once its text has been marked in each of these ways.
fn offer_after(ways: [List<Mark>]) -> List<Mark> {
  offer_for(study_with((ways + [[]]).map(marks => (said, marks))), ways.size)
}

test "blank cards are ignored, and so is the order of the marks" {
  expect offer_after([]) == [] and offer_after([[], []]) == []
  expect offer_after([[], [complaint, praise], [], [praise, complaint]]) == [complaint, praise]
}

test "any difference in a highlight, a topic or a verdict stops the offer" {
  wider = Span { start: 0, end: 2 }
  other: List<Mark> = each(
    [Mark { ..complaint, feature: wider }],
    [Mark { ..complaint, judgment: wider }],
    [mark(Theme { ..crashes, topic: "Freezes" })],
    [mark(Theme { ..crashes, verdict: :praise })],
    [complaint, praise],
  )

  expect offer_after([other, [complaint]]) == []
  expect offer_after([[complaint], [complaint], other]) == []
}

test "only the very same text is a repeat" {
  text = each(said, "café crashes", "Café crashes!", "Café  crashes", "Cafe\u{301} crashes", "Café")
  offer = offer_for(study_with([(said, [complaint]), (text, [])]), 1)
  expect offer == if text == said { [complaint] } else { [] }
}

test "a card that has a mark is offered nothing" {
  expect offer_for(study_with([(said, [complaint]), (said, [praise])]), 1) == []
}

test "a later card's marks are offered, or stop an offer, only once it's finished" {
  unread = each(0, 1)
  alone = offer_for(study_with([(said, []), (said, [praise])], unread: unread), 0)
  expect alone == if unread == 0 { [praise] } else { [] }
  rivals = study_with([(said, []), (said, [complaint]), (said, [praise])], unread: unread)
  expect offer_for(rivals, 0) == if unread == 0 { [] } else { [complaint] }
}

test "what's marked after a search is never offered, and never stops an offer" {
  marks: List<Mark> = each([], [complaint])
  var study = study_with([(said, marks), (said, [])])
  for card in 0..2 {
    study.add_mark(:searched(study.place_of(:dealt(card))), praise)
  }

  expect offer_for(study, 1) == marks
}

test "a mark that a merge has doubled is the same as one, and is offered once" {
  freezes = mark(Theme { ..crashes, topic: "Freezes" })
  var study = study_with([(said, [complaint, freezes]), (said, [complaint]), (said, [])])
  expect offer_for(study, 2) == []
  study.rename_topic("Freezes", "Crashes")
  expect offer_for(study, 2) == [complaint]
}

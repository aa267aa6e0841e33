import ./fixtures { art, crashes, mark }
import ./groups { Review }
import ./marks { Span, Theme }

const said = "Café crashes"
const complaint = mark(crashes)
const praise = mark(art, at: 1)

// Each card has a batch, a version and stars of its own. All but the last `unread` are finished.
fn study_with(cards: [(Str, List<Mark>)], unread: Size = 1) -> Study {
  var study = Study(:version_and_stars)
  for card, (text, marks) in cards {
    study.add_batch([Review { stars: card % 5 + 1, version: "1.{card}", text }], 1)
    study.deal(1)
    for it in marks { study.add_mark(:dealt(card), it) }
    if card + unread < cards.size { study.finish(card) }
  }

  study
}

// Returns what a fresh card is offered, once its text has been marked in each of these ways.
fn offer_after(ways: [List<Mark>]) -> List<Mark> {
  offer_for(study_with((ways + [[]]).map(marks => (said, marks))), ways.size)
}

test "blank cards are ignored, and so is the order of the marks" {
  expect offer_after([]) == [] and offer_after([[], []]) == []
  expect offer_after([[], [complaint, praise], [], [praise, complaint]]) == [complaint, praise]
}

test "any difference in a highlight, a topic or a verdict stops the offer" {
  wider = Span { start: 0, end: 2 }
  other: List<Mark> = each(
    [Mark { ..complaint, feature: wider }],
    [Mark { ..complaint, judgment: wider }],
    [mark(Theme { ..crashes, topic: "Freezes" })],
    [mark(Theme { ..crashes, verdict: :praise })],
    [complaint, praise],
  )

  expect offer_after([other, [complaint]]) == []
  expect offer_after([[complaint], [complaint], other]) == []
}

test "only the very same text is a repeat" {
  text = each(said, "café crashes", "Café crashes!", "Café  crashes", "Cafe\u{301} crashes", "Café")
  offer = offer_for(study_with([(said, [complaint]), (text, [])]), 1)
  expect offer == if text == said { [complaint] } else { [] }
}

test "a card that has a mark is offered nothing" {
  expect offer_for(study_with([(said, [complaint]), (said, [praise])]), 1) == []
}

test "a later card's marks are offered, or stop an offer, only once it's finished" {
  unread = each(0, 1)
  alone = offer_for(study_with([(said, []), (said, [praise])], unread: unread), 0)
  expect alone == if unread == 0 { [praise] } else { [] }
  rivals = study_with([(said, []), (said, [complaint]), (said, [praise])], unread: unread)
  expect offer_for(rivals, 0) == if unread == 0 { [] } else { [complaint] }
}

test "what's marked after a search is never offered, and never stops an offer" {
  marks: List<Mark> = each([], [complaint])
  var study = study_with([(said, marks), (said, [])])
  for card in 0..2 {
    study.add_mark(:searched(study.place_of(:dealt(card))), praise)
  }

  expect offer_for(study, 1) == marks
}

test "a mark that a merge has doubled is the same as one, and is offered once" {
  freezes = mark(Theme { ..crashes, topic: "Freezes" })
  var study = study_with([(said, [complaint, freezes]), (said, [complaint]), (said, [])])
  expect offer_for(study, 2) == []
  study.rename_topic("Freezes", "Crashes")
  expect offer_for(study, 2) == [complaint]
}

// With so few texts and marks, the steps often meet.
table Wording | text: Str {
  capital     | "Ads"
  small       | "ads"
}

table Topic | title: Str {
  ads       | "Ads"
  pop_ups   | "Pop-ups"
}

type Step =
  | read(Topic?)
  | mark_card(u8, Topic, Bool)
  | unmark_card(u8)
  | mark_result(u8, Topic)
  | rename(Topic, Topic)
  | press(u8)

fn mark_for(topic: Topic, is_second_word: Bool = false) -> Mark {
  mark(Theme { topic: topic.title, verdict: :complaint }, at: if is_second_word { 1 } else { 0 })
}

fn spelled_out(marks: [Mark]) -> List<Text> {
  marks.map(it => "{it.theme.topic} {it.feature.start}").sorted()
}

// This lists each way that the card's text has been marked. There's an offer if there's just one.
fn plain_offer(study: Study, wordings: [Wording], card: Size) -> List<Text> {
  var ways = List<List<Text>>()
  for other in 0..study.sample.read_count {
    var way = spelled_out(study.marks_from(:dealt(other)))
    way.dedup()
    if wordings[other] == wordings[card] and way.size > 0 { ways.push_unique(way) }
  }

  if ways.size == 1 and study.marks_from(:dealt(card)).size == 0 { ways[0] } else { [] }
}

test "offers and presses agree with a plain model, whatever is done to a study" (
  wordings: [Wording; 5],
  steps: List<Step>,
) {
  var study = study_with(wordings.map(it => (it.text, [])), unread: wordings.size)
  for step in [Step.read(Topic.ads)] + steps {
    match step {
      :read(topic) => {
        card = min(study.sample.read_count, wordings.size - 1)
        if topic is some(it) { study.add_mark(:dealt(card), mark_for(it)) }
        study.finish(card)
      }
      :mark_card(n, topic, is_second_word) =>
        study.add_mark(:dealt(n % wordings.size), mark_for(topic, is_second_word))
      :unmark_card(n) => {
        card = n % wordings.size
        study.remove_mark(:dealt(card), copy (study.marks_from(:dealt(card)).first() else continue))
      }
      :mark_result(n, topic) =>
        study.add_mark(:searched(study.place_of(:dealt(n % wordings.size))), mark_for(topic))
      :rename(from, to) => study.rename_topic(from.title, to.title)
      :press(n) => {
        card = n % wordings.size
        var by_hand = copy study
        for it in offer_for(study, card) { by_hand.add_mark(:dealt(card), it) }
        study.take_offer(card)
        expect study == by_hand
      }
    }

    for card in 0..wordings.size {
      expect spelled_out(offer_for(study, card)) == plain_offer(study, wordings, card)
    }
  }
}

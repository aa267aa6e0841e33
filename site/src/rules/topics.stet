// Topics are the names that marks are filed under, so that "crashes" and "freezes" add up.
import unicode
import ./draft { Draft }
import ./groups { Group }
import ./marks { Mark, Theme, Verdict, is_same_topic }
import ./sample { Card }
import ./study { Source, Study }
import ./words { words_at }

// `words` is what was highlighted as the feature, in lower case.
pub data Filing { words: Text, topic: Text }

// How earlier marks were filed, and their topics, the most used first.
pub data Precedents { filings: List<Filing>, topics: List<Text> }

// What's suggested to the reader. A card is only offered what was done on cards, or a topic that
// was chosen after a search would decide what the card is counted under.
pub type Vocabulary { pub readonly of_sample: Precedents, with_searches: Precedents }

pub fn Vocabulary.new(study: Study) -> Vocabulary {
  dealt = filings(study.sample.cards, study.groups)
  topics = topics_in(dealt)
  clipped = filings(study.clippings.map((place, marks) => Card { place, marks }), study.groups)
  all = clipped.map(it => Filing { ..it, topic: topic_named(it.topic, topics) }) + dealt
  Vocabulary {
    of_sample: Precedents { filings: dealt, topics },
    with_searches: Precedents { filings: all, topics: topics_in(all) },
  }
}

pub fn Vocabulary.at(self, source: Source) -> read Precedents {
  if source is :dealt(_) { @of_sample } else { @with_searches }
}

fn filings(cards: [Card], groups: [Group]) -> List<Filing> {
  cards.flat_map(card => {
    card.marks.map(mark => filing_of(mark, groups[card.place.group].deck[card.place.depth].text))
  })
}

fn filing_of(mark: Mark, text: Str) -> Filing {
  Filing { words: unicode.lower(words_at(text, mark.feature)), topic: mark.theme.topic }
}

// The most used come first.
fn topics_in(earlier: [Filing]) -> List<Text> {
  by_topic = earlier.group_by(filing => filing.topic)
  by_topic.keys().sorted_by(topic => -(by_topic.get(topic)?.size else 0))
}

// Tidies a name that was typed, and spells it as an existing topic if only its case differs.
pub fn topic_named(typed: Str, topics: [Text]) -> Text {
  name = unicode.words(typed).join(" ")
  topics.first_where(topic => is_same_topic(topic, name)) else name
}

// Suggests the topic that the same words last had, or one that's among them, or else the words.
fn suggest_topic(highlighted: Str, earlier: [Filing]) -> Text {
  words = unicode.words(unicode.lower(highlighted)).join(" ")
  same = earlier.last_where(filing => filing.words == words)
    else earlier.last_where(filing => " {words} ".contains(" {unicode.lower(filing.topic)} "))
  if same is some(filing) { return filing.topic }

  initial = unicode.first_graphemes(words, 1)
  unicode.upper(initial) + words[initial.size..]
}

// Returns the topic that the reader has typed for a draft on this text, or else the one suggested.
pub fn Precedents.topic_for(self, draft: Draft, text: Str) -> Text {
  draft.topic else suggest_topic(draft.words_of(:feature, text), @filings)
}

// Returns none while the draft lacks a highlight or a topic.
pub fn Precedents.finished_mark(self, draft: Draft, text: Str, verdict: Verdict) -> Mark? {
  claim if result is some(mark) {
    mark.theme.verdict == verdict
      and draft.feature == mark.feature
      and draft.judgment == mark.judgment
  }

  topic = topic_named(@topic_for(draft, text), @topics)
  if topic.is_empty() { return none }
  Mark { theme: Theme { topic, verdict }, feature: try draft.feature, judgment: try draft.judgment }
}

// Whatever has been marked after searches, a card is offered the same topics, and so the same
// clicks on it make the same mark. The same goes for the names that are offered when renaming.
pub proof fn searches_suggest_nothing_to_a_card(one: Study, other: Study, card: Size) {
  require identical(one.groups, other.groups), identical(one.sample, other.sample)
  claim if Vocabulary(one) returns ours and Vocabulary(other) returns theirs {
    ours.at(:dealt(card)) == theirs.at(:dealt(card)) and ours.of_sample == theirs.of_sample
  }
}

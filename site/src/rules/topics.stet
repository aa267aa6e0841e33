// Topics are the names that marks are filed under, so that "crashes" and "freezes" add up.
import unicode
import ./marks { Mark }
import ./sample { Card }
import ./study { Study }
import ./words { words_at }

// `words` is what was highlighted as the feature, in lower case.
pub data Filing { words: Text, topic: Text }

// Returns how each mark so far was filed.
pub fn filings(study: Study) -> List<Filing> {
  clipped = study.clippings.map((place, marks) => Card { place, marks })
  (clipped + study.sample.cards).flat_map(card => {
    card.marks.map(mark => filing_of(mark, study.review_at(card.place).text))
  })
}

fn filing_of(mark: Mark, text: Str) -> Filing {
  Filing { words: unicode.lower(words_at(text, mark.feature)), topic: mark.theme.topic }
}

// The most used come first.
pub fn topics_in(earlier: [Filing]) -> List<Text> {
  by_topic = earlier.group_by(filing => filing.topic)
  by_topic.keys().sorted_by(topic => -(by_topic.get(topic)?.size else 0))
}

// Tidies a name that was typed, and spells it as an existing topic if only its case differs.
pub fn topic_named(typed: Str, topics: [Text]) -> Text {
  name = unicode.words(typed).join(" ")
  topics.first_where(topic => unicode.equals_no_case(topic, name)) else name
}

// Suggests the topic that the same words last had, or one that's among them, or else the words.
pub fn suggest_topic(highlighted: Str, earlier: [Filing]) -> Text {
  words = unicode.words(unicode.lower(highlighted)).join(" ")
  same = earlier.last_where(filing => filing.words == words)
    else earlier.last_where(filing => " {words} ".contains(" {unicode.lower(filing.topic)} "))
  if same is some(filing) { return filing.topic }

  initial = unicode.first_graphemes(words, 1)
  unicode.upper(initial) + words[initial.size..]
}

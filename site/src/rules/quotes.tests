import ./fixtures { alike, art, crashes, mark, read_from, study_of }
import ./groups { Review }
import ./marks { Span }

test "quotes are shared out by each group's estimate, and not by how much of it was read" {
  var study = study_of(alike(100, 1) + alike(300, 2))
  for _ in 0..6 { read_from(edit study, 0, [mark(crashes)]) }
  for _ in 0..3 { read_from(edit study, 1, [mark(crashes)]) }
  expect from_sample(study, crashes, 4).map(quote => quote.stars).sorted() == [1, 2, 2, 2]
  expect from_sample(study, crashes, 1).map(quote => quote.place) == [Place { group: 1, depth: 0 }]
  expect from_groups(study, [0], crashes, 2).map(quote => quote.stars) == [1, 1]
}

test "a review is quoted once, for its own themes, and only after it has been read" {
  var study = study_of(alike(9, 1))
  read_from(edit study, 0, [mark(crashes), mark(crashes, at: 8)])
  read_from(edit study, 0, [mark(art)])
  study.deal(1)
  study.add_mark(:dealt(2), mark(crashes))
  study.add_mark(:searched(Place { group: 0, depth: 7 }), mark(crashes))
  expect from_sample(study, crashes, 5).map(quote => quote.place.depth) == [0]
  expect from_search(study, crashes).map(quote => quote.place.depth) == [7]
  expect from_search(study, art) == []
}

test "a quote is the sentences that were marked, and shows where it was cut" {
  var study =
    study_of([Review { stars: 1, version: "", text: "Hi! Since 1.2 it crashes. Always. Bye" }])
  read_from(edit study, 0, [
    Mark { ..mark(crashes, at: 17), judgment: mark(crashes, at: 26).judgment },
    mark(art),
  ])
  expect from_sample(study, crashes, 1)[0].text() == "… Since 1.2 it crashes. Always. …"
  expect from_sample(study, art, 1)[0].text() == "Hi! …"
}

test "a quote is always the player's own words, wherever the mark lies" (text: Text, at: u8) {
  var study = study_of([Review { stars: 1, version: "", text }])
  read_from(edit study, 0, [mark(art, at: at)])
  expect text.contains(from_sample(study, art, 1)[0].words())
}

test "a quote's pieces say where they are, so its highlights land on the right words" (
  parts: List<(Text, Step, Opening)>,
  at: u8,
) {
  text = parts.map(((any_text, step, opening)) => "{any_text}{step.gap}{opening.signs}").join("")
  var study = study_of([Review { stars: 1, version: "", text }])
  read_from(edit study, 0, [mark(art, at: at)])
  pieces = copy from_sample(study, art, 1)[0].pieces
  expect pieces.all(piece => text[piece.span.start..piece.span.end] == piece.text)
  expect pieces.any(piece => piece.span.start <= at < piece.span.end) == (at < text.size)
}

// Returns each different quote that marking a single word can give.
fn quotes_in(text: Str) -> List<Text> {
  var quotes = List<Text>()
  for word in pieces_of(text).filter(piece => piece.is_word) {
    var study = study_of([Review { stars: 1, version: "", text }])
    read_from(edit study, 0, [Mark { theme: art, feature: word.span, judgment: word.span }])
    quote = from_sample(study, art, 1)[0].text()
    if not quotes.has(quote) { quotes.push(quote) }
  }

  quotes
}

test quotes_in {
  "Ads are endless. :("      => ["Ads are endless. :("]
  "!!! Do not buy"           => ["!!! Do not buy"]
  "Greedy\n... And slow"     => ["Greedy …", "… ... And slow"]
  "Fun. :)\n- Slow"          => ["Fun. :) …", "… - Slow"]
  `"好玩。"广告。"免费"`     => [`"好玩。" …`, "… 广告。 …", `… "免费"`]
  `Tiny at 6". "Free" gems`  => [`Tiny at 6". …`, `… "Free" gems`]
  `6"太小！”，"免费"`        => [`6"太小！”， …`, `… "免费"`]
  "Gut. »Gratis« ist nichts" => ["Gut. …", "… »Gratis« ist nichts"]
  "Even Dr. Moss is dull"    => ["Even Dr. …", "… Moss is dull"]
}

// A word, and what comes between it and the word before.
table Step        | gap: Str      | word: Str | begins_sentence: Bool {
  space           | " "           | "Ads"     | false
  comma           | ", "          | "but"     | false
  version         | "."           | "2"       | false
  initials        | ". "          | "servers" | false
  level           | ". "          | "20"      | false
  two_spaces      | ".  "         | "étaient" | false
  wide_space      | ". \u{3000}"  | "٣"       | false
  trailing_off    | "... "        | "плохо"   | false
  period          | ". "          | "The"     | true
  dots            | "... "        | "Étant"   | true
  caseless        | ". "          | "광고"    | true
  emoji           | ". "          | "👎"      | true
  exclaimed       | "!!! "        | "the"     | true
  asked           | "? "          | "20"      | true
  asked_then_dots | "? ... "      | "Well"    | true
  line            | "\n"          | "the"     | true
  period_and_line | ". \r\n\r\n"  | "20"      | true
  wide_period     | "。"          | "ads"     | true
  wide_exclaimed  | "！"          | "好"      | true
  wide_asked      | "？"          | "5"       | true
  bracketed       | "。」"        | "好"      | true
  quoted          | "！”，"       | "好"      | true
  in_french       | " ! » "       | "Les"     | true
  indented        | "\n \u{3000}" | "The"     | true
}

// The signs that a sentence may open with.
table Opening | signs: Str {
  nothing     | ""
  less_than   | "<"
  spaced      | "< "
  price       | "~$"
  minus       | "-"
  bullet      | "• "
  point       | "."
  straight    | "\""
  curly       | "“"
  french      | "« "
  spanish     | "¡¿"
  bracket     | "(#"
  corner      | "「"
}

// A straight quotation mark is closed after the first word. Left open, it would make the next one
// its partner, as in "好玩。"广告.
fn Opening.partner(self) -> Text {
  if self == :straight { `"` } else { "" }
}

data Word { span: Span, sentence: Size }

test "a quote is all of the sentences that its highlights are in, and no more" (
  first_opening: Opening,
  steps: List<(Step, Opening)>,
  one: u8,
  other: u8,
) {
  at = first_opening.signs.size
  var sentences: List<Text> = ["{first_opening.signs}So{first_opening.partner()}"]
  var words: List<Word> = [Word { span: Span { start: at, end: at + 2 }, sentence: 0 }]
  for (step, opening) in steps {
    sentences[sentences.size - 1] += step.gap
    if step.begins_sentence { sentences.push(opening.signs) }
    start = sentences.join("").size
    sentences[sentences.size - 1] += step.word
    if step.begins_sentence { sentences[sentences.size - 1] += opening.partner() }
    words.push(Word {
      span: Span { start, end: start + step.word.size },
      sentence: sentences.size - 1,
    })
  }

  (feature, judgment) = (words[one % words.size], words[other % words.size])
  var study = study_of([Review { stars: 1, version: "", text: sentences.join("") }])
  read_from(edit study, 0, [Mark { theme: art, feature: feature.span, judgment: judgment.span }])
  quote = copy from_sample(study, art, 1)[0]
  (first, last) =
    (min(feature.sentence, judgment.sentence), max(feature.sentence, judgment.sentence))
  expect quote.words() == sentences[first..last + 1].join("").trim()
  expect quote.has_before == (first > 0) and quote.has_after == (last < sentences.size - 1)
}

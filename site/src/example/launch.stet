// A made-up launch week, with part of its sample already read. Since the reviews are built from
// known phrases, the true share of each theme is known too.
import random { Rng }
import ../rules/groups { Review, Stars }
import ../rules/marks { Mark, Span, Theme }
import ../rules/study { Study }
import ./phrases { closings, openings, opinions }

const cards_read = 90
const cards_waiting = 20

// The newest version's reviews have only just come in, so its groups are still unknown.
pub fn example_study() -> Study {
  var rng = random.new(2027), study = Study(:version_and_stars)
  at_launch = write_reviews(edit rng, "1.0.0", [620, 290, 330, 480, 910])
  patched = write_reviews(edit rng, "1.0.1", [230, 150, 260, 490, 780])
  study.add_batch(at_launch + patched, 1)
  study.deal(cards_read)
  read_all_dealt(edit study)
  study.add_batch(write_reviews(edit rng, "1.0.2", [35, 25, 45, 70, 125]), 2)
  study.deal(cards_waiting)
  study.set_side("1.0.0", :before)
  study.set_side("1.0.1", :after)
  study
}

fn read_all_dealt(edit study: Study) {
  for card in 0..study.sample.cards.size {
    text = copy study.review_at(study.place_of(:dealt(card))).text
    for mark in marks_in(text) { study.add_mark(:dealt(card), mark) }
    study.finish(card)
  }
}

// `counts` says how many to write for each rating.
fn write_reviews(edit rng: Rng, version: Str, counts: [Int]) -> List<Review> {
  var reviews = List<Review>()
  for stars in 1..=5 {
    for _ in 0..counts[stars - 1] {
      reviews.push(Review { stars, version, text: write_text(edit rng, stars, version != "1.0.0") })
    }
  }

  reviews
}

fn write_text(edit rng: Rng, stars: Stars, is_patched: Bool) -> Text {
  var sentences = List<Text>()
  for opinion in opinions {
    chance = opinion.chances[stars - 1] * if is_patched { opinion.once_patched } else { 100 }
    if rng.below(100 * 100) >= chance { continue }

    // Some players make the same point twice.
    times = if rng.below(8) == 0 { 2 } else { 1 }
    sentences.extend(rng.sample(opinion.phrases, times).map(phrase => without_markup(phrase)))
  }

  rng.shuffle(edit sentences)
  opening = rng.sample(openings[stars - 1], if sentences.size < 2 { 1 } else { rng.below(2) })
  closing = rng.sample(closings[stars - 1], if sentences.size < 1 { 1 } else { rng.below(2) })
  (opening + sentences + closing).join(" ")
}

fn without_markup(phrase: Str) -> Text {
  phrase.replace("[", "").replace("]", "").replace("<", "").replace(">", "")
}

// Returns the marks that a careful reader would make.
fn marks_in(text: Str) -> List<Mark> {
  var marks = List<Mark>()
  for opinion in opinions {
    for phrase in opinion.phrases {
      start = text.find_bytes(without_markup(phrase)) else continue
      feature = span_between(phrase, '[', ']', start)
      marks.push(Mark {
        theme: opinion.theme,
        feature,
        judgment: span_between(phrase, '<', '>', start),
      })
    }
  }

  marks.sorted_by(mark => mark.feature.start)
}

// `offset` is where the phrase starts in its review.
fn span_between(phrase: Str, open: u8, close: u8, offset: Size) -> Span {
  from = phrase.find(open) else panic("every phrase has both kinds of markup")
  to = phrase.find(close) else panic("markup is always closed")
  Span {
    start: offset + without_markup(phrase[..from]).size,
    end: offset + without_markup(phrase[..to]).size,
  }
}

// Returns how many of all the example's reviews really have each theme.
pub fn true_counts(study: Study) -> Map<Theme, Int> {
  Map.of(opinions, opinion => {
    said = opinion.phrases.map(phrase => without_markup(phrase))
    count = study.groups.sum(
      group => group.deck.count(review => said.any(it => review.text.contains(it)))
    )
    (opinion.theme, count)
  })
}

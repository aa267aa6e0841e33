// Picks the quotes that stand for a theme.
import ./estimate { likely_part }
import ./findings { tally }
import ./groups { Stars }
import ./marks { Mark, Theme }
import ./names { positions }
import ./sample { Place }
import ./sentences { sentences_around }
import ./study { Study }
import ./words { Piece, pieces_of }

pub table Origin | label: Str {
  sample         | "random sample"
  search         | "found by search"
}

// `pieces` is the whole sentences that the mark lies in. `has_before` and `has_after` say whether
// the review has more than those.
pub data Quote {
  place: Place,
  origin: Origin,
  stars: Stars,
  version: Text,
  mark: Mark,
  pieces: List<Piece>,
  has_before: Bool,
  has_after: Bool,
}

fn Quote.words(self) -> Text { @pieces.map(piece => piece.text).join("").trim() }

pub fn Quote.text(self) -> Text {
  "{if @has_before { "… " } else { "" }}{@words()}{if @has_after { " …" } else { "" }}"
}

pub fn from_sample(study: Study, theme: Theme, count: Size) -> List<Quote> {
  from_groups(study, positions(study.groups), theme, count)
}

// Returns up to `count` quotes from the sample, which are shared among these groups as seats are
// among parties, by how many of the theme's reviews each is estimated to have. Within a group they
// come in the order they were dealt, so they're typical and not the most striking.
pub fn from_groups(study: Study, groups: [Size], theme: Theme, count: Size) -> List<Quote> {
  votes = List.filled_by(study.groups.size, group => likely_part(tally(study.sample, group, theme)))
  var waiting = study.sample.read_cards()
    .filter(card => groups.has(card.place.group))
    .filter_map(card => quote_of(study, card.place, card.marks, theme, :sample))
  var chosen = List<Quote>()
  while chosen.size < count {
    next = copy (waiting.min_by(quote => {
      seats = chosen.count(other => other.place.group == quote.place.group)
      -votes[quote.place.group] / (2 * seats + 1)
    }) else break)

    waiting.retain(quote => quote.words() != next.words())
    chosen.push(next)
  }

  chosen
}

pub fn from_search(study: Study, theme: Theme) -> List<Quote> {
  var quotes = List<Quote>()
  for place, marks in study.clippings {
    quotes.push(quote_of(study, place, marks, theme, :search) else continue)
  }

  quotes
}

// Returns none if none of the marks has the theme.
fn quote_of(study: Study, place: Place, marks: [Mark], theme: Theme, origin: Origin) -> Quote? {
  mark = try marks.first_where(it => it.theme.is_like(theme))
  review = study.review_at(place)
  pieces = pieces_of(review.text)
  (start, end) = sentences_around(mark, review.text, pieces)
  Quote {
    place,
    origin,
    stars: review.stars,
    version: review.version,
    mark,
    pieces: pieces.filter_map(piece => piece.part(start, end)),
    has_before: start > 0,
    has_after: end < review.text.size,
  }
}

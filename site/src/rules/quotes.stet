// Picks the quotes that stand for a theme.
import unicode
import ./estimate { likely_part }
import ./findings { tally }
import ./groups { Stars }
import ./marks { Mark, Theme }
import ./names { positions }
import ./sample { Place }
import ./study { Study }
import ./words { Piece, pieces_of }

pub table Origin | label: Str {
  sample         | "random sample"
  search         | "found by search"
}

// `pieces` is the whole sentences that the mark lies in. `has_before` and `has_after` say whether
// the review has more than those.
pub data Quote {
  place: Place,
  origin: Origin,
  stars: Stars,
  version: Text,
  mark: Mark,
  pieces: List<Piece>,
  has_before: Bool,
  has_after: Bool,
}

fn Quote.words(self) -> Text { @pieces.map(piece => piece.text).join("").trim() }

pub fn Quote.text(self) -> Text {
  "{if @has_before { "… " } else { "" }}{@words()}{if @has_after { " …" } else { "" }}"
}

pub fn from_sample(study: Study, theme: Theme, count: Size) -> List<Quote> {
  from_groups(study, positions(study.groups), theme, count)
}

// Returns up to `count` quotes from the sample, which are shared among these groups as seats are
// among parties, by how many of the theme's reviews each is estimated to have. Within a group they
// come in the order they were dealt, so they're typical and not the most striking.
pub fn from_groups(study: Study, groups: [Size], theme: Theme, count: Size) -> List<Quote> {
  votes = List.filled_by(study.groups.size, group => likely_part(tally(study.sample, group, theme)))
  var waiting = study.sample.read_cards()
    .filter(card => groups.has(card.place.group))
    .filter_map(card => quote_of(study, card.place, card.marks, theme, :sample))
  var chosen = List<Quote>()
  while chosen.size < count {
    next = copy (waiting.min_by(quote => {
      seats = chosen.count(other => other.place.group == quote.place.group)
      -votes[quote.place.group] / (2 * seats + 1)
    }) else break)

    waiting.retain(quote => quote.words() != next.words())
    chosen.push(next)
  }

  chosen
}

pub fn from_search(study: Study, theme: Theme) -> List<Quote> {
  var quotes = List<Quote>()
  for place, marks in study.clippings {
    quotes.push(quote_of(study, place, marks, theme, :search) else continue)
  }

  quotes
}

// Returns none if none of the marks has the theme.
fn quote_of(study: Study, place: Place, marks: [Mark], theme: Theme, origin: Origin) -> Quote? {
  mark = try marks.first_where(it => it.theme.is_like(theme))
  review = study.review_at(place)
  pieces = pieces_of(review.text)
  marked = mark.feature.joined(mark.judgment)

  before = pieces.find_last_where(
    piece => piece.span.end <= marked.start and has_ending(review.text, piece)
  )
  after =
    pieces.find_where(piece => piece.span.start >= marked.end and has_ending(review.text, piece))
  start = before.map(at => at + 1) else 0
  end = after.map(at => at + 1) else pieces.size
  Quote {
    place,
    origin,
    stars: review.stars,
    version: review.version,
    mark,
    pieces: pieces[start..end],
    has_before: start > 0,
    has_after: end < pieces.size,
  }
}

fn has_ending(text: Str, piece: Piece) -> Bool {
  for (at, _) in unicode.char_indices(piece.text) {
    if starts_with_ending(text[piece.span.start + at..]) { return true }
  }

  false
}

// A period needs a space after it, or it may be part of a version's number. If a lowercase letter
// or a digit comes next, it's taken for an abbreviation's, as in "U.S. servers" and "Lv. 20".
fn starts_with_ending(rest: Str) -> Bool {
  if rest.strip_prefix(". ") is some(after) {
    next = without_spaces(after).chars.first() else return true
    return not (unicode.is_lower(next) or unicode.is_digit(next))
  }

  ["! ", "? ", "\n", "。", "！", "？"].any(ending => rest.starts_with(ending))
}

// Drops the spaces of any width that the text begins with.
fn without_spaces(text: Str) -> Str { unicode.split_prefix_where(text, is_space).1 }

fn is_space(character: Char) -> Bool {
  character.is_space() or unicode.category(character) == :space_separator
}

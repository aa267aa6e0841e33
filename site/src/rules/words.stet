// Cuts a review into the words that can be highlighted, and the gaps between them.
import unicode
import ./marks { Span }

pub data Piece { span: Span, text: Text, is_word: Bool }

// Returns as much of the piece as lies between these two places in the review.
pub fn Piece.part(self, start: Size, end: Size) -> Piece? {
  (from, to) = (max(start, @span.start), min(end, @span.end))
  if from >= to { return none }
  text = @text[from - @span.start..to - @span.start]
  Piece { span: Span { start: from, end: to }, text, is_word: @is_word }
}

// A letter joins the letters beside it. An emoji, or a character from a script that's written
// without spaces, is a word by itself.
type Kind = letter | alone | gap

pub fn pieces_of(text: Str) -> List<Piece> {
  characters = unicode.graphemes(text).list()
  var pieces = List<Piece>(), previous = Kind.alone, start: Size = 0
  for at, character in characters {
    is_mid_word = previous == :letter and kind_of(characters.get(at + 1) else " ") == :letter
    kind = if is_mid_word and character is "'" | "’" | "-" {
      Kind.letter
    } else {
      kind_of(character)
    }

    span = Span { start, end: start + character.size }
    if kind == previous and kind != :alone {
      edit piece = pieces[pieces.size - 1]
      piece.span = piece.span.joined(span)
      piece.text += character
    } else {
      pieces.push(Piece { span, text: character, is_word: kind != :gap })
    }

    (previous, start) = (kind, span.end)
  }

  pieces
}

fn kind_of(character: Str) -> Kind {
  first = character.chars.first() else return :gap
  match Int(first) {
    // These are Thai and Lao, symbols, kana, Chinese characters, and emoji.
    0xe00..=0xeff | 0x2600..=0x2bff | 0x3040..=0x9fff | 0x1f000..=0x3ffff => :alone
    else => if unicode.is_word_char(first) { :letter } else { :gap }
  }
}

// This takes whole pieces, so no span can cut a character in two.
pub fn words_at(text: Str, span: Span) -> Text {
  pieces_of(text).filter(piece => piece.span.overlaps(span)).map(piece => piece.text).join("")
}

// Finds where a review's sentences begin and end.
import unicode
import ./marks { Mark }
import ./words { Piece }

// Returns the start and the end of the whole sentences that the mark lies in. `pieces` is the
// text's.
pub fn sentences_around(mark: Mark, text: Str, pieces: [Piece]) -> (Size, Size) {
  claim result.0 <= mark.feature.start and min(mark.feature.end, text.size) <= result.1
  claim result.0 <= mark.judgment.start and min(mark.judgment.end, text.size) <= result.1

  marked = mark.feature.joined(mark.judgment)

  // Signs with no word after them, such as a last ":(", stay with the sentence before.
  gaps = pieces.filter(piece => not piece.is_word and piece.span.end < text.size)
  starts = gaps.filter_map(gap => start_in(gap, text))
  (
    starts.last_where(at => at <= marked.start) else 0,
    starts.first_where(at => at >= marked.end) else text.size,
  )
}

// Returns where in the text a sentence starts, if one ends in this gap. The rest of the gap is the
// signs that open it.
fn start_in(gap: Piece, text: Str) -> Size? {
  // Whatever begins a line opens a sentence, even "..." or "!!!".
  if gap.text.cut_last('\n') is (_, some(line)) { return gap.span.end - without_spaces(line).size }
  if gap.span.start == 0 { return none }

  var start: Size? = none
  for (offset, sign) in unicode.char_indices(gap.text) {
    at = gap.span.start + offset
    later = gap.text[offset + "{sign}".size..]
    if starts_with_ending(text[at..]) or (start == at and trails(sign, at, later, text)) {
      start = gap.span.end - without_spaces(later).size
    }
  }

  start
}

// A period needs a space after it, or it may be part of a version's number. If a lowercase letter
// or a digit comes next, it's taken for an abbreviation's, as in "U.S. servers" and "Lv. 20".
fn starts_with_ending(rest: Str) -> Bool {
  if rest.strip_prefix(". ") is some(after) {
    next = without_spaces(after).chars.first() else return true
    return not (unicode.is_lower(next) or unicode.is_digit(next))
  }

  ["! ", "? ", "。", "！", "？"].any(ending => rest.starts_with(ending))
}

// Whether a sign just after an ending still belongs to that sentence, as in "。」" and "! »".
// `later` is the rest of its gap.
fn trails(sign: Char, at: Size, later: Str, text: Str) -> Bool {
  is_joined_to_next = text[..at].ends_with(" ") and not later.chars.any(is_space)
  if is_joined_to_next { return false }
  if sign == '"' {
    return has_open_quote(text[..at]) and not has_open_quote(text[at + 1..])
  }

  unicode.category(sign) is :close_punctuation | :final_punctuation
    or "!?,;，、；".contains("{sign}")
}

// A straight quotation mark only shows which it is by where its partner lies.
fn has_open_quote(text: Str) -> Bool { text.bytes.count(byte => byte == '"') % 2 == 1 }

// Drops the spaces of any width that the text begins with.
fn without_spaces(text: Str) -> Str { unicode.split_prefix_where(text, is_space).1 }

fn is_space(character: Char) -> Bool {
  character.is_space() or unicode.category(character) == :space_separator
}

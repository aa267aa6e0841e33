// A mark that's being made. The feature comes first, and then the words that judge it.
import ./marks { Span }
import ./words { words_at }

pub table Pen | label: Str {
  feature     | "Feature"
  judgment    | "Judgment"
}

// `topic` is none until the reader overrules the one that's suggested.
pub data Draft {
  pen: Pen = :feature,
  feature: Span? = none,
  judgment: Span? = none,
  topic: Text? = none,
}

pub fn Draft.is_begun(self) -> Bool { @feature is not none or @judgment is not none }

pub fn Draft.span_of(self, pen: Pen) -> Span? {
  match pen {
    :feature => @feature
    :judgment => @judgment
  }
}

pub fn Draft.words_of(self, pen: Pen, text: Str) -> Text {
  words_at(text, @span_of(pen) else return "")
}

// Replaces what the pen has highlighted, and picks up the other pen if that has yet to be used.
pub fn Draft.sweep(edit self, span: Span?) {
  match @pen {
    :feature => @feature = span
    :judgment => @judgment = span
  }

  other: Pen = if @pen == :feature { :judgment } else { :feature }
  if span is not none and @span_of(other) is none { @pen = other }
}

// A click on a word stretches the highlight to reach it, so that a phrase needs no dragging. A
// click inside the highlight shrinks it to that word, and then removes it.
pub fn Draft.tap(edit self, word: Span) {
  @sweep(match @span_of(@pen) {
    some(span) if span == word => none
    some(span) if not span.overlaps(word) => span.joined(word)
    else => word
  })
}

// Returns what the draft would be if a drag ended here.
pub fn Draft.previewing(self, span: Span) -> Draft {
  var after = copy self
  after.sweep(span)
  after
}

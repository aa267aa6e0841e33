// What a reader highlights in a review.
import unicode

pub table Verdict | label: Str  | plural: Str {
  complaint       | "Complaint" | "Complaints"
  praise          | "Praise"    | "Praise"
}

// What's counted, such as complaints about crashes or praise for the art.
pub data Theme { topic: Text, verdict: Verdict }

// The sample never takes its spelling from a search, so the two may differ in case, or in how an
// accent is encoded.
pub fn is_same_topic(one: Str, other: Str) -> Bool {
  claim if one == other { result }

  one == other or unicode.name_key(one) == unicode.name_key(other)
}

pub fn Theme.is_like(self, other: Theme) -> Bool {
  claim if self == other { result }

  @verdict == other.verdict and is_same_topic(@topic, other.topic)
}

// The bytes of a review's text from `start` up to, but not including, `end`.
pub data Span { start: Size, end: Size } where start < end

// `feature` is the words that name the thing, and `judgment` is the words that judge it. They may
// overlap, since one word such as "laggy" can do both.
pub data Mark { theme: Theme, feature: Span, judgment: Span }

// Returns the smallest span that covers both.
pub fn Span.joined(self, other: Span) -> Span {
  Span { start: min(@start, other.start), end: max(@end, other.end) }
}

pub fn Span.overlaps(self, other: Span) -> Bool { @start < other.end and other.start < @end }

pub fn mentions(marks: [Mark], theme: Theme) -> Bool {
  claim result == any mark in marks { mark.theme == theme }

  marks.any(mark => mark.theme == theme)
}

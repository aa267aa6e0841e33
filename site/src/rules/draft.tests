fn span(start: Size, end: Size) -> Span { Span { start, end } }

test "clicks pick the feature, and then the two ends of the judgment" {
  var draft = Draft {}
  for word in [span(0, 3), span(12, 15), span(7, 11)] { draft.tap(word) }
  expect (draft.feature, draft.judgment) == (span(0, 3), span(7, 15))
}

test "a click inside a highlight shrinks it, and another removes it" {
  var draft = Draft { pen: :judgment, feature: span(0, 3), judgment: span(7, 15) }
  draft.tap(span(7, 11))
  expect draft.judgment == span(7, 11)
  draft.tap(span(7, 11))
  expect draft == Draft { pen: :judgment, feature: span(0, 3) }
}

test "the judgment can come first, and one word can be both" {
  var draft = Draft { pen: :judgment }
  draft.tap(span(0, 5))
  draft.tap(span(0, 5))
  expect (draft.feature, draft.judgment) == (span(0, 5), span(0, 5))
}

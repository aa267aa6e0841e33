fn words_in(text: Str) -> List<Text> { pieces_of(text).filter(it => it.is_word).map(it => it.text) }

expect words_in("'It's pay-to-win'... très cher - 10/10")
  == ["It's", "pay-to-win", "très", "cher", "10", "10"]

expect words_in("画面が fun👍🏽👎") == ["画", "面", "が", "fun", "👍🏽", "👎"]
expect words_at("Très très cher", Span { start: 3, end: 8 }) == "Très très"

test "the pieces are the whole text, and each span says where its piece is" (text: Text) {
  pieces = pieces_of(text)
  expect pieces.map(piece => piece.text).join("") == text
  expect pieces.all(piece => text[piece.span.start..piece.span.end] == piece.text)
}

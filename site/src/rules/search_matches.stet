// Shows where a search's words are in a review.
import text_search

// Returns the whole text in runs, each with whether it's a match.
pub fn split_at_matches(text: Str, words: [Text]) -> List<(Text, Bool)> {
  var runs = List<(Text, Bool)>(), done: Size = 0
  for span in words.flat_map(word => text_search.find_all(text, word)).sorted_by(it => it.start) {
    if span.end <= done { continue }
    start = max(done, span.start)
    runs.push((text[done..start], false))
    runs.push((text[start..span.end], true))
    done = span.end
  }

  runs.push((text[done..], false))
  runs.filter(run => not run.0.is_empty())
}

expect split_at_matches("Café crashes", ["rash", "cafe", "ashe"])
  == [("Café", true), (" c", false), ("rash", true), ("e", true), ("s", false)]

test "no search changes the text that's shown" (text: Text, words: List<Text>) {
  expect split_at_matches(text, words).map(run => run.0).join("") == text
}

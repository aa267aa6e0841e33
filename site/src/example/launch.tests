import ../rules/findings { findings_of }
import ../rules/words { words_at }

test "the example's marks lie on the words that its phrases point to" {
  text = "Wow ❤️ Lost all my progress when I changed phones. The art is absolutely gorgeous."
  expect marks_in(text)
      .map(it => (it.theme.topic, words_at(text, it.feature), words_at(text, it.judgment)))
    == [("Lost progress", "progress", "Lost all"), ("Art", "art", "absolutely gorgeous")]
}

test "the example starts with its newest version unknown, and its ranges hold the truth" {
  study = example_study()
  truth = true_counts(study)
  for found in findings_of(study.sample) {
    expect (found.overall.population, found.overall.unknown) == (4840, 300)
    expect found.overall.low <= 1000 * (truth.get(found.theme) else -1) <= found.overall.high
  }
}

test "reading every review of the example gives its true counts exactly" {
  var rng = random.new(1), study = Study(:version_and_stars)
  study.add_batch(write_reviews(edit rng, "1.0.0", [30, 5, 10, 15, 40]), 1)
  study.deal(100)
  read_all_dealt(edit study)
  counted = Map.of(findings_of(study.sample), it => (it.theme, it.overall.likely / 1000))
  expect counted.size >= 8
  expect true_counts(study).all((theme, count) => (counted.get(theme) else 0) == count)
}

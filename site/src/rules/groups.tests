fn review(stars: Stars, version: Str, text: Str) -> Review { Review { stars, version, text } }

const reviews = [
  review(5, "1.0", "a"),
  review(1, "1.0", "b"),
  review(5, "1.1", "c"),
  review(5, "1.0", "d"),
  review(5, "1.0", "d"),
]

test "reviews are grouped by version and stars, and equal ones are all kept" {
  groups = shuffled_groups(reviews, :version_and_stars, 1, 7)
  expect groups.map(group => group.deck.map(it => it.text).sorted().join("")) == ["add", "b", "c"]
  expect groups[2].label == Label { batch: 1, version: "1.1", stars: 5 }
}

test "grouping by stars alone puts the versions together" {
  groups = shuffled_groups(reviews, :stars_only, 2, 7)
  expect groups.map(group => group.deck.size) == [4, 1]
  expect groups[0].label == Label { batch: 2, version: none, stars: 5 }
}

test "the groups' sizes add up to the batch's" (
  batch: List<Review>,
  grouping: Grouping,
  seed: Int,
) {
  expect shuffled_groups(batch, grouping, 1, seed).sum(group => group.deck.size) == batch.size
}

test "each review is about as likely as any other to be on top of its deck" {
  alike = ["a", "b", "c", "d"].map(text => review(3, "1.0", text))
  var times_on_top = Map<Text, Int>()
  for seed in 0..4000 {
    groups = shuffled_groups(alike, :version_and_stars, 1, seed)
    times_on_top.get_or_insert(groups[0].deck[0].text, 0) += 1
  }

  // A fair shuffle gives 1,000 each, with a standard deviation of 27.
  expect times_on_top.size == 4 and times_on_top.all((_, times) => 900 < times < 1100)
}

// A deck that was only cut, or two decks that were shuffled alike, would pass the test above.
test "every pair of orders of two decks is about as likely as any other" {
  batch = ["a", "b", "c"].flat_map(text => [review(1, "1.0", text), review(5, "1.0", text)])
  var times_seen = Map<Text, Int>()
  for seed in 0..14_400 {
    decks = shuffled_groups(batch, :version_and_stars, 1, seed).flat_map(group => group.deck)
    times_seen.get_or_insert(decks.map(it => it.text).join(""), 0) += 1
  }

  // A fair shuffle gives 400 each, with a standard deviation of 20.
  expect times_seen.size == 36 and times_seen.all((_, times) => 320 < times < 480)
}

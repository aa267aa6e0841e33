fn sample_of(sizes: [Size]) -> Sample {
  var sample = Sample()
  sample.add_groups(sizes)
  sample
}

fn dealt_counts(sample: Sample) -> List<Size> {
  List.filled_by(sample.sizes.size, group => count_from(sample.cards, group))
}

test "every group gets a card before any gets two, starting with the largest" {
  var sample = sample_of([10, 900, 1, 90])
  sample.deal(5)
  expect sample.cards.map(card => card.place.group) == [1, 3, 0, 2, 1]
}

test "after that, cards go to the groups in proportion to their sizes" {
  var sample = sample_of([600, 300, 100])
  sample.deal(50)
  expect dealt_counts(sample) == [30, 15, 5]
}

test "a group that was dealt extra cards waits for the others to catch up" {
  var sample = sample_of([100, 100])
  for _ in 0..5 { sample.deal_from(0) }
  sample.deal(5)
  expect dealt_counts(sample) == [5, 5]
}

test "a deal is as large as was asked, until the reviews run out" (sizes: List<u8>, count: u8) {
  var sample = sample_of(sizes.map(size => Size(size % 8)))
  sample.deal(count)
  expect sample.cards.size == min(count, sample.sizes.sum())
  expect Set.of(sample.cards.map(card => card.place)).size == sample.cards.size
}

test "cards are read in order, and finishing one twice doesn't finish the next" {
  var sample = sample_of([5])
  sample.deal(2)
  for card in [1, 0, 0] { sample.finish(card) }
  expect sample.read_count == 1
  for card in [1, 2] { sample.finish(card) }
  expect sample.read_count == 2
}

test "a comparison's cards go to the side with fewer, to After on a tie, and never to neither" {
  var sample = sample_of([100, 300, 3, 900])
  sample.deal_between([Side.before, Side.before, Side.after, none], 9)
  expect sample.cards.map(card => card.place.group) == [2, 1, 2, 0, 2, 1, 1, 1, 0]
}

test "a comparison's cards follow those that are waiting, until both sides run out" {
  var sample = sample_of([2, 4, 9])
  for _ in 0..3 { sample.deal_from(1) }
  sample.deal_between([Side.before, Side.after, none], 20)
  expect sample.cards.map(card => card.place.group) == [1, 1, 1, 0, 0, 1] and sample.read_count == 0
}

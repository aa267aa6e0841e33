// What the sample says about each theme. Nothing here is given the clippings from searches.
import ./estimate { Estimate, Tally, estimate }
import ./marks { Theme, mentions }
import ./sample { Sample }

// `tallies` has one for each group.
pub data Finding { theme: Theme, tallies: List<Tally>, overall: Estimate }

pub fn tally(sample: Sample, group: Size, theme: Theme) -> Tally {
  require group < sample.sizes.size
  spec read = sample.cards[..sample.read_count].filter(card => card.place.group == group)
  claim result.size == sample.sizes[group] and result.read == read.size

  // It's reviews that are counted, however many marks each has.
  claim result.hits == read.count(card => card.marks.any(mark => mark.theme == theme))

  cards = sample.read_cards().filter(card => card.place.group == group)
  Tally {
    size: sample.sizes[group],
    read: cards.size,
    hits: cards.count(card => mentions(card.marks, theme)),
  }
}

// Returns none if nothing has been read.
pub fn finding(sample: Sample, theme: Theme) -> Finding? {
  claim (result is none) == (sample.read_count == 0)
  claim if result is some(it) {
    it.theme == theme
      and it.tallies.size == sample.sizes.size
      and (every group in 0..sample.sizes.size { it.tallies[group] == tally(sample, group, theme) })
      and estimate(it.tallies) == it.overall
  }

  tallies = List.filled_by(sample.sizes.size, group => tally(sample, group, theme))
  overall = try estimate(tallies)
  Finding { theme, tallies, overall }
}

// Returns a finding for each theme in the cards that have been read, the most common first.
pub fn findings_of(sample: Sample) -> List<Finding> {
  claim every it in result { finding(sample, it.theme) == it }

  var themes = Set<Theme>()
  for card in sample.read_cards() {
    for mark in card.marks { themes.add(mark.theme) }
  }

  var found = List<Finding>()
  for theme in themes { found.push(finding(sample, theme) else continue) }
  found.sort_by(it => (-it.overall.likely, it.theme.topic[..]))
  found
}

// Returns the estimate for just some of the groups, or none if they're all unknown.
pub fn Finding.among(self, groups: [Size]) -> Estimate? {
  estimate(groups.map(group => @tallies[group]))
}

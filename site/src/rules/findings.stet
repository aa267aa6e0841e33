// What the sample says about each theme. Nothing here is given the clippings from searches.
import ./estimate { Estimate, Tally, estimate }
import ./marks { Theme, mentions }
import ./sample { Card, Sample }

// `tallies` has one for each group.
pub data Finding { theme: Theme, tallies: List<Tally>, overall: Estimate }

pub fn tally(sample: Sample, group: Size, theme: Theme) -> Tally {
  require group < sample.sizes.size
  spec read = sample.cards[..sample.read_count].filter(card => card.place.group == group)
  claim result.size == sample.sizes[group] and result.read == read.size

  // It's reviews that are counted, however many marks each has.
  claim result.hits == read.count(card => card.marks.any(mark => mark.theme == theme))

  cards = sample.read_cards().filter(card => card.place.group == group)
  Tally {
    size: sample.sizes[group],
    read: cards.size,
    hits: cards.count(card => mentions(card.marks, theme)),
  }
}

// Returns none if nothing has been read.
pub fn finding(sample: Sample, theme: Theme) -> Finding? {
  claim (result is none) == (sample.read_count == 0)
  claim if result is some(it) {
    it.theme == theme
      and it.tallies.size == sample.sizes.size
      and (every group in 0..sample.sizes.size { it.tallies[group] == tally(sample, group, theme) })
      and estimate(it.tallies) == it.overall
  }

  tallies = List.filled_by(sample.sizes.size, group => tally(sample, group, theme))
  overall = try estimate(tallies)
  Finding { theme, tallies, overall }
}

pub spec fn was_read(sample: Sample, theme: Theme) -> Bool {
  any card in sample.cards[..sample.read_count] {
    any mark in card.marks { mark.theme == theme }
  }
}

// Returns a finding for each theme in the cards that have been read, the most common first.
pub fn findings_of(sample: Sample) -> List<Finding> {
  claim every it in result { finding(sample, it.theme) == it }

  // Every theme that was marked on a finished card is listed once, and no other is.
  claim every theme: Theme {
    was_read(sample, theme) == any it in result { it.theme == theme }
  }

  claim every later in 0..result.size {
    every earlier in 0..later { result[earlier].theme != result[later].theme }
  }

  claim every at in 1..result.size { result[at - 1].overall.likely >= result[at].overall.likely }

  themes = themes_on(sample.read_cards())
  var found = List<Finding>()
  for theme in themes {
    invariant every it in found { themes.has(it.theme) and not _rest.has(it.theme) }
    invariant every done in themes {
      _rest.has(done) or any it in found { it.theme == done }
    }

    found.push(finding(sample, theme) else continue)
  }

  found.sort_by(it => (-it.overall.likely, it.theme.topic[..]))
  found
}

pub fn themes_on(cards: [Card]) -> Set<Theme> {
  claim every theme: Theme {
    result.has(theme) == any card in cards {
      any mark in card.marks { mark.theme == theme }
    }
  }

  var themes = Set<Theme>()
  for card in cards {
    for mark in card.marks { themes.add(mark.theme) }
  }

  themes
}

// What's handed to the team. The preview and the exports are made from one Report.
import ./comparison { Comparison, comparison_of }
import ./coverage { Coverage, describe_unknown, lists_the_unknown, unknown_groups }
import ./estimate { Estimate }
import ./figures
import ./findings { Finding, findings_of, was_read }
import ./marks { Theme, Verdict }
import ./quotes { Quote }
import ./study { Study }

// `estimate` is none for a theme that was only found by searching.
pub data Entry { key theme: Theme, estimate: Estimate?, quotes: List<Quote> }

pub data Report {
  population: Int,
  read: Int,
  group_count: Int,
  unknown: List<Coverage>,
  comparison: Comparison?,
  entries: List<Entry>,
}

pub fn report_of(study: Study, quotes_each: Size, with_searched: Bool) -> Report {
  claim result.population == study.groups.sum(group => group.deck.size)
  claim result.read == study.sample.read_count and result.group_count == study.groups.size
  claim lists_the_unknown(result.unknown, study)
  claim result.comparison == comparison_of(study)

  // The sample's findings come first, each with its own estimate. Whatever a search adds after them
  // is another theme, and has no estimate.
  claim has_the_figures(result.entries, findings_of(study.sample))
  claim every entry in result.entries {
    (entry.estimate is not none) == was_read(study.sample, entry.theme)
  }

  var entries = findings_of(study.sample).map(it => Entry {
    theme: it.theme,
    estimate: it.overall,
    quotes: quotes.from_sample(study, it.theme, quotes_each),
  })

  if with_searched { add_searched(edit entries, study) }
  Report {
    population: study.size(),
    read: study.sample.read_count,
    group_count: study.groups.size,
    unknown: unknown_groups(study),
    comparison: comparison_of(study),
    entries,
  }
}

spec fn has_the_figures(entries: [Entry], found: [Finding]) -> Bool {
  found.size <= entries.size and every at, entry in entries {
    if at < found.size {
      entry.theme == found[at].theme and entry.estimate == found[at].overall
    } else {
      entry.estimate is none and every it in found { it.theme != entry.theme }
    }
  }
}

spec fn has_only_added_quotes(before: [Entry], after: [Entry]) -> Bool {
  before.size <= after.size and every at, entry in after {
    if at < before.size {
      entry.theme == before[at].theme and entry.estimate == before[at].estimate
    } else {
      entry.estimate is none and every it in before { it.theme != entry.theme }
    }
  }
}

fn add_searched(edit entries: List<Entry>, study: Study) {
  claim has_only_added_quotes(old entries, entries)

  for mark in study.clippings.values().flat_map(marks => marks) {
    if entries.any(entry => entry.theme.is_like(mark.theme)) { continue }
    entries.push(Entry { theme: mark.theme, estimate: none, quotes: [] })
  }

  for edit entry in entries {
    for quote in quotes.from_search(study, entry.theme) {
      if not entry.quotes.any(other => other.place == quote.place) { entry.quotes.push(quote) }
    }
  }
}

pub fn Report.entries_of(self, verdict: Verdict) -> List<Entry> {
  @entries.filter(entry => entry.theme.verdict == verdict)
}

pub fn Report.method(self) -> Text {
  "Based on a random sample of {@read.with_commas()} out of {figures.reviews(@population)}, in {@group_count.with_noun("group", "groups")}. "
    + "Each group is weighted by its true size, and a review counts once for each complaint or point of praise."
}

// Returns none if something has been read in every group.
pub fn Report.caveat(self) -> Text? {
  claim (result is none) == @unknown.is_empty()

  if @unknown.is_empty() { return none }
  names = @unknown.map(group => group.name).join(", ")
  "{describe_unknown(@unknown, @population)} These are unknown: {names}. The shares add nothing for them, and the ranges allow for anything in them."
}

pub fn Entry.summary(self) -> Text {
  claim match @estimate {
    none => result.starts_with("No estimate")
    some(it) if it.low == it.high => result.starts_with("{figures.share(it)} of all reviews")
    some(it) => result.starts_with("About {figures.share(it)} of all reviews")
      and result.contains("(95% range {figures.range(it)})")
      and (it.unknown <= 0 or result.contains(", plus any in unknown groups"))
  }

  it = @estimate else return "No estimate, since it was only found by searching."
  seen = "Seen in {it.hits} of the {it.read} read."
  if it.is_exact() {
    return "{figures.share(it)} of all reviews, by an exact count. {seen}"
  }

  unknown: Text = if it.has_unknown() { ", plus any in unknown groups" } else { "" }
  "About {figures.share(it)} of all reviews{unknown} (95% range {figures.range(it)}). {seen}"
}

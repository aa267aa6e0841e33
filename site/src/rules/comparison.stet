// How each theme's share differs between the two sides.
import fields
import extra/text_order
import ./change { Change, Outcome, change_between, outcome_of }
import ./coverage { Coverage, coverage_of }
import ./estimate { Estimate, estimate }
import ./figures
import ./findings { tally, themes_on }
import ./marks { Theme, Verdict }
import ./sample { Sample }
import ./sides { Side, groups_on, side_of }
import ./study { Study }
import ./versions { by_version }

pub const caution = "Different players reviewed each version, so a change doesn't prove its cause."
pub const no_rows = "No topic has been marked on a finished card of either side."

// What's on one side. `groups` has the positions of its groups.
pub data Lineup {
  versions: List<Text>,
  groups: List<Size>,
  size: Int,
  dealt: Int,
  read: Int,
  unknown: List<Coverage>,
}

// A side's estimate is none if it has nothing read, and then so is the change.
pub data Row { key theme: Theme, before: Estimate?, after: Estimate?, change: Change? }
pub Row is fields.Fields

pub data Comparison { before: Lineup, after: Lineup, rows: List<Row> }

// Returns none until both sides have a version.
pub fn comparison_of(study: Study) -> Comparison? {
  claim (result is not none) == every side: Side {
    any group in study.groups { side_of(group, study.sides) == side }
  }

  claim if result is some(it) {
    it.before.groups == groups_on(:before, study.groups, study.sides)
      and it.after.groups == groups_on(:after, study.groups, study.sides)
      and it.rows == ranked_rows(study.sample, it.before.groups, it.after.groups)
  }

  // No review is compared with itself.
  claim if result is some(it) {
    every group in it.before.groups { not it.after.groups.has(group) }
  }

  (before, after) = (lineup_of(study, :before), lineup_of(study, :after))
  if before.groups.is_empty() or after.groups.is_empty() { return none }
  rows = ranked_rows(study.sample, before.groups, after.groups)
  Comparison { before, after, rows }
}

fn lineup_of(study: Study, side: Side) -> Lineup {
  groups = groups_on(side, study.groups, study.sides)
  covered = groups.map(group => coverage_of(study, group))
  Lineup {
    versions: by_version(study.groups).map(it => it.name).filter(it => study.sides.get(it) == side),
    groups,
    size: covered.sum(it => it.size),
    dealt: covered.sum(it => it.dealt),
    read: covered.sum(it => it.read),
    unknown: covered.filter(it => it.read == 0),
  }
}

// This isn't given the clippings from searches.
fn ranked_rows(sample: Sample, before: [Size], after: [Size]) -> List<Row> {
  claim every row in result { row == row_of(sample, before, after, row.theme) }

  // Every theme on a finished card of either side is listed once, and no other is.
  claim every theme: Theme {
    (any row in result { row.theme == theme }) == any card in sample.cards[..sample.read_count] {
      (before.has(card.place.group) or after.has(card.place.group))
        and any mark in card.marks { mark.theme == theme }
    }
  }

  claim every later in 0..result.size {
    every earlier in 0..later { result[earlier].theme != result[later].theme }
  }

  claim every at in 1..result.size {
    (above, below) = (result[at - 1], result[at])
    if above.theme.verdict == below.theme.verdict {
      (above.change?.likely else 0).abs() >= (below.change?.likely else 0).abs()
    } else {
      above.theme.verdict == :complaint
    }
  }

  cards = sample.read_cards().filter(it => before.has(it.place.group) or after.has(it.place.group))
  var rows = List<Row>()
  for theme in themes_on(cards) { rows.push(row_of(sample, before, after, theme)) }

  rows.sort_by(
    row => (
      Int(row.theme.verdict),
      -(row.change?.likely else 0).abs(),
      text_order.sort_key(row.theme.topic),
    )
  )
  rows
}

fn row_of(sample: Sample, before: [Size], after: [Size], theme: Theme) -> Row {
  spec had = before.map(group => tally(sample, group, theme))
  spec have = after.map(group => tally(sample, group, theme))
  claim result.theme == theme and result.change == change_between(had, have)
  claim result.before == estimate(had) and result.after == estimate(have)

  was = before.map(group => tally(sample, group, theme))
  now = after.map(group => tally(sample, group, theme))
  Row { theme, before: estimate(was), after: estimate(now), change: change_between(was, now) }
}

pub fn Comparison.lineup(self, side: Side) -> read Lineup {
  if side == :before { @before } else { @after }
}

pub fn Row.outcome(self) -> Outcome { outcome_of(@change) }

pub fn Comparison.rows_of(self, verdict: Verdict) -> List<Row> {
  @rows.filter(row => row.theme.verdict == verdict)
}

pub fn Comparison.left_to_deal(self) -> Int {
  @before.size - @before.dealt + @after.size - @after.dealt
}

pub fn Lineup.name(self) -> Text { @versions.join(", ") }

pub fn Lineup.progress(self) -> Text { "{@read.with_commas()} of {figures.reviews(@size)} read." }

pub fn Lineup.unknown_size(self) -> Int { @unknown.sum(group => group.size) }

// Returns none if something has been read in each of the side's groups.
pub fn Lineup.caveat(self) -> Text? {
  if @unknown.is_empty() { return none }
  "Unknown: {figures.reviews(@unknown_size())}, in {@unknown.map(group => group.name).join(", ")}."
}

pub fn Comparison.describe(self, side: Side) -> Text {
  lineup = @lineup(side)
  known = "{side.label}: {lineup.name()}. {lineup.progress()}"
  caveat = lineup.caveat() else return known
  "{known} {caveat}"
}

// Returns none if no change has a "?".
pub fn Comparison.caveat(self) -> Text? {
  if not @rows.any(row => row.change is some(it) and it.has_unknown()) { return none }
  "A figure with a “?” adds nothing for the unknown groups, and its range allows for anything in them."
}

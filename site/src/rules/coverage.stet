// How much of each group has been dealt and read.
import fields
import ./figures
import ./names { group_name, in_order, positions }
import ./sample { count_from }
import ./study { Study }

pub data Coverage { key group: Size, name: Text, size: Size, dealt: Size, read: Size }
pub Coverage is fields.Fields

pub fn coverage_of(study: Study, group: Size) -> Coverage {
  claim is_true_of(study, result) and result.group == group

  Coverage {
    group,
    name: group_name(study.groups[group].label),
    size: study.sample.sizes[group],
    dealt: count_from(study.sample.cards, group),
    read: count_from(study.sample.read_cards(), group),
  }
}

spec fn is_true_of(study: Study, it: Coverage) -> Bool {
  it.size == study.groups[it.group].deck.size
    and it.dealt == study.sample.cards.count(card => card.place.group == it.group)
    and it.read == cards_read(study, it.group)
}

spec fn cards_read(study: Study, group: Int) -> Int {
  study.sample.cards[..study.sample.read_count].count(card => card.place.group == group)
}

// The groups are in the order in which they're shown.
pub fn coverage(study: Study) -> List<Coverage> {
  claim is_permutation(result.map(it => it.group), positions(study.groups))
  claim every it in result { is_true_of(study, it) }

  in_order(study.groups).map(group => coverage_of(study, group))
}

pub fn unknown_groups(study: Study) -> List<Coverage> {
  claim lists_the_unknown(result, study)

  all = coverage(study)
  spec groups = all.map(it => it.group)
  proof permutation_filter(groups, positions(study.groups), group => cards_read(study, group) == 0)
  proof filter_same(all, it => it.read == 0, it => cards_read(study, it.group) == 0)
  prove all.filter(it => cards_read(study, it.group) == 0).map(it => it.group)
    == groups.filter(group => cards_read(study, group) == 0)
  all.filter(it => it.read == 0)
}

// Each group with nothing read is listed once, with its true size, and no other group is.
pub spec fn lists_the_unknown(listed: [Coverage], study: Study) -> Bool {
  (every it in listed { is_true_of(study, it) })
    and is_permutation(
      listed.map(it => it.group),
      positions(study.groups).filter(group => cards_read(study, group) == 0),
    )
}

// Says how much is unknown, in the same words on the page and in a report.
pub fn describe_unknown(unknown: [Coverage], population: Int) -> Text {
  size = unknown.sum(it => it.size)
  groups = unknown.size.with_noun("group", "groups")
  "Nothing has been read in {groups} with {figures.reviews(size)} ({figures.percent(size, population)} of all)."
}

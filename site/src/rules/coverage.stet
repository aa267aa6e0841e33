// How much of each group has been dealt and read.
import fields
import ./figures
import ./names { group_name, in_order }
import ./sample { count_from }
import ./study { Study }

pub data Coverage { key group: Size, name: Text, size: Size, dealt: Size, read: Size }
pub Coverage is fields.Fields

pub fn coverage_of(study: Study, group: Size) -> Coverage {
  Coverage {
    group,
    name: group_name(study.groups[group].label),
    size: study.sample.sizes[group],
    dealt: count_from(study.sample.cards, group),
    read: count_from(study.sample.read_cards(), group),
  }
}

// The groups are in the order in which they're shown.
pub fn coverage(study: Study) -> List<Coverage> {
  in_order(study.groups).map(group => coverage_of(study, group))
}

pub fn unknown_groups(study: Study) -> List<Coverage> { coverage(study).filter(it => it.read == 0) }

// Says how much is unknown, in the same words on the page and in a report.
pub fn describe_unknown(unknown: [Coverage], population: Int) -> Text {
  size = unknown.sum(it => it.size)
  groups = unknown.size.with_noun("group", "groups")
  "Nothing has been read in {groups} with {figures.reviews(size)} ({figures.percent(size, population)} of all)."
}

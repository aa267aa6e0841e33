// The two sides of a comparison, and which groups are on each.
import ./groups { Group }
import ./names { in_order, positions, version_name }

pub table Side | label: Str {
  before       | "Before"
  after        | "After"
}

// `sides` goes by the versions' names, and leaves out those that are in neither. A group has just
// one version, so it can't be on both sides.
pub fn side_of(group: Group, sides: Map<Text, Side>) -> Side? {
  sides.get(version_name(group.label.version))
}

// Returns the positions of a side's groups, in the order in which they're shown.
pub fn groups_on(side: Side, groups: [Group], sides: Map<Text, Side>) -> List<Size> {
  claim is_permutation(
    result,
    positions(groups).filter(at => sides.get(version_name(groups[at].label.version)) == side),
  )

  in_order(groups).filter(at => side_of(groups[at], sides) == side)
}

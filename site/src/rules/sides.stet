// The two sides of a comparison, and which groups are on each.
import ./groups { Group }
import ./names { version_name }

pub table Side | label: Str {
  before       | "Before"
  after        | "After"
}

// `sides` goes by the versions' names, and leaves out those that are in neither. A group has just
// one version, so it can't be on both sides.
pub fn side_of(group: Group, sides: Map<Text, Side>) -> Side? {
  sides.get(version_name(group.label.version))
}

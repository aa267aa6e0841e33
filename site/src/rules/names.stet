// What groups are called, and the order in which they're shown.
import ./groups { Group, Label }

// Some groups that are shown together, by their positions in the study.
pub data Band { key name: Text, groups: List<Size>, size: Int }

pub fn version_name(version: Str?) -> Text {
  claim if version is some(given) and not given.is_empty() { result == given }

  name = version else return "All versions"
  if name.is_empty() { "No version" } else { name }
}

fn release_name(label: Label) -> Text {
  version = version_name(label.version)
  if label.batch > 1 { "{version} (batch {label.batch})" } else { version }
}

pub fn group_name(label: Label) -> Text { "{label.stars}★ on {release_name(label)}" }

// Versions are compared a number at a time, so that 1.10 comes after 1.9.
fn version_key(version: Str?) -> List<Int> {
  (version else "").lower_ascii()
    .replace("v", "")
    .split('.')
    .list()
    .map(part => part.to_int() else -1)
}

pub fn positions(groups: [Group]) -> List<Size> {
  claim result.size == groups.size and every at in 0..groups.size { result[at] == at }

  List.filled_by(groups.size, at => Size(at))
}

// Returns the groups' positions, from the oldest version to the newest and then by stars.
pub fn in_order(groups: [Group]) -> List<Size> {
  claim is_permutation(result, positions(groups))

  positions(groups).sorted_by(at => {
    label = groups[at].label
    (version_key(label.version), version_name(label.version), label.batch, label.stars)
  })
}

fn bands(groups: [Group], name_of: fn(Label) -> Text) -> List<Band> {
  in_order(groups).group_by(at => name_of(groups[at].label)).map((name, members) => Band {
    name,
    groups: members,
    size: members.sum(at => groups[at].deck.size),
  })
}

// There's a band for each version of each batch.
pub fn by_release(groups: [Group]) -> List<Band> { bands(groups, release_name) }

// There's a band for each version, whichever batches it came in.
pub fn by_version(groups: [Group]) -> List<Band> {
  claim every band in result {
    is_permutation(
      band.groups,
      positions(groups).filter(at => version_name(groups[at].label.version) == band.name),
    )
  }

  claim every group in groups {
    any band in result { band.name == version_name(group.label.version) }
  }

  bands(groups, label => version_name(label.version))
}

// What groups are called, and the order in which they're shown.
import ./groups { Group, Label }

pub fn version_name(version: Str?) -> Text {
  claim if version is some(given) and not given.is_empty() { result == given }

  name = version else return "All versions"
  if name.is_empty() { "No version" } else { name }
}

pub fn version_and_batch_name(label: Label) -> Text {
  version = version_name(label.version)
  if label.batch > 1 { "{version} (batch {label.batch})" } else { version }
}

pub fn group_name(label: Label) -> Text { "{label.stars}★ on {version_and_batch_name(label)}" }

// Versions are compared a number at a time, so that 1.10 comes after 1.9.
fn version_key(version: Str?) -> List<Int> {
  (version else "").lower_ascii()
    .replace("v", "")
    .split('.')
    .list()
    .map(part => part.to_int() else -1)
}

pub fn positions(groups: [Group]) -> List<Size> {
  claim result.size == groups.size and every at in 0..groups.size { result[at] == at }

  List.filled_by(groups.size, at => Size(at))
}

// Returns the groups' positions, from the oldest version to the newest and then by stars.
pub fn in_order(groups: [Group]) -> List<Size> {
  claim is_permutation(result, positions(groups))

  positions(groups).sorted_by(at => {
    label = groups[at].label
    (version_key(label.version), version_name(label.version), label.batch, label.stars)
  })
}

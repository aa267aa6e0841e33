import ./fixtures { alike, study_of }
import ./versions { by_version_and_batch }

test "groups are shown by version, batch and stars" {
  var study =
    study_of(alike(1, 5, "1.10") + alike(2, 5, "1.9") + alike(3, 1, "1.9") + alike(4, 2, ""))
  study.add_batch(alike(5, 1, "1.9"), 2)
  expect in_order(study.groups).map(at => group_name(study.groups[at].label))
    == ["2★ on No version", "1★ on 1.9", "5★ on 1.9", "1★ on 1.9 (batch 2)", "5★ on 1.10"]
  expect by_version_and_batch(study.groups).map(band => band.size) == [4, 5, 5, 1]
}

import ./fixtures { alike, study_of }
import ./study { Study }

fn sides_of_groups(study: Study) -> List<Text> {
  study.groups.map(group => side_of(group, study.sides)?.label else "neither")
}

test "a side has its versions' groups from every batch, and a new version starts in neither" {
  var study = study_of(alike(1, 1) + alike(1, 5) + alike(1, 1, version: ""))
  expect sides_of_groups(study) == ["neither", "neither", "neither"]
  study.set_side("1.0", :before)
  study.set_side("No version", :after)
  study.add_batch(alike(1, 3) + alike(1, 3, version: "v1.0"), 2)
  expect sides_of_groups(study) == ["Before", "Before", "After", "Before", "neither"]
}

test "a version leaves one side when it joins the other, or neither" {
  var study = study_of(alike(1, 1) + alike(1, 1, version: "1.1"))
  for version in ["1.0", "1.1"] { study.set_side(version, :before) }
  study.set_side("1.0", :after)
  study.set_side("1.1", none)
  expect sides_of_groups(study) == ["After", "neither"]
  expect Study.restore(study.decks(), study.work()) == study
}

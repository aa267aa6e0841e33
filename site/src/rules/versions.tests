import ./fixtures { alike, crashes, mark, read_from, study_of }
import ./sample { Place }

test "a version's share spans its batches, and ignores other versions and searches" {
  var study = study_of(alike(10, 1, "1.10") + alike(30, 5, "1.10") + alike(20, 1, "1.9"))
  study.add_batch(alike(7, 1, "1.10") + alike(4, 1, "2.0"), 2)
  read_from(edit study, 0, [mark(crashes)])
  read_from(edit study, 1, [])
  read_from(edit study, 2, [])
  read_from(edit study, 2, [mark(crashes)])
  for group in 0..5 {
    study.add_mark(:searched(Place { group, depth: 0 }), mark(crashes))
  }

  shares = shares_by_version(study, crashes)
  expect shares.map(share => share.name) == ["1.9", "1.10", "2.0"]
  expect shares.map(share => share.estimate.map(it => (it.likely, it.unknown, it.population)))
    == [some((10_000, 0, 20)), some((10_000, 7, 47)), none]
}

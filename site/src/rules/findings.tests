import ./fixtures { alike, art, crashes, mark, read_from, study_of }
import ./sample { Place }
import ./study { Study }

fn counts(study: Study) -> List<(Text, Int)> {
  findings_of(study.sample).map(it => (it.theme.topic, it.overall.likely / 1000))
}

test "one review can praise and complain, and counts once for each" {
  var study = study_of(alike(20, 1) + alike(80, 5))
  read_from(edit study, 0, [mark(crashes), mark(crashes, at: 3), mark(art)])
  read_from(edit study, 0, [])
  read_from(edit study, 1, [mark(art)])
  expect counts(study) == [("Art", 90), ("Crashes", 10)]
}

test "a complaint is listed even if it's never a card's first mark" {
  var study = study_of(alike(10, 3))
  read_from(edit study, 0, [mark(art), mark(crashes)])
  read_from(edit study, 0, [mark(art)])
  expect counts(study) == [("Art", 10), ("Crashes", 5)]
}

test "praise for a topic isn't a complaint about it" {
  var study = study_of(alike(30, 3))
  read_from(edit study, 0, [mark(art)])
  read_from(edit study, 0, [mark(art)])
  read_from(edit study, 0, [mark(Theme { ..art, verdict: :complaint })])
  expect counts(study) == [("Art", 20), ("Art", 10)]
}

test "a card counts only once it has been finished" {
  var study = study_of(alike(10, 1))
  read_from(edit study, 0, [])
  study.deal(5)
  study.add_mark(:dealt(1), mark(crashes))
  expect counts(study) == []
  study.finish(1)
  expect counts(study) == [("Crashes", 5)]
}

test "marks made by searching don't count, even if their reviews are dealt before or after" {
  var study = study_of(alike(10, 1))
  read_from(edit study, 0, [mark(art)])
  for depth in 0..10 {
    study.add_mark(:searched(Place { group: 0, depth }), mark(crashes))
  }

  read_from(edit study, 0, [])
  expect counts(study) == [("Art", 5)]
}

test "reviews that arrive later are unknown, even with a version and stars that have been read" {
  var study = study_of(alike(10, 1))
  read_from(edit study, 0, [mark(crashes)])
  study.add_batch(alike(90, 1), 2)
  overall = findings_of(study.sample)[0].overall
  expect (overall.likely, overall.unknown, overall.population) == (10_000, 90, 100)
}

test "a review that had both of two merged topics counts once" {
  freezes = Theme { ..crashes, topic: "Freezes" }
  var study = study_of(alike(40, 1))
  for marks in [[mark(crashes), mark(freezes, at: 3)], [mark(freezes), mark(art)]] {
    read_from(edit study, 0, marks)
  }

  for _ in 0..2 { read_from(edit study, 0, []) }
  study.add_mark(:searched(Place { group: 0, depth: 9 }), mark(freezes))
  study.add_mark(
    :searched(Place { group: 0, depth: 8 }),
    mark(Theme { ..crashes, topic: "FREEZES" }),
  )
  study.rename_topic("Freezes", "Crashes")
  expect counts(study) == [("Crashes", 20), ("Art", 10)]
  expect study.clippings.values() == [[mark(crashes)], [mark(crashes)]]
}

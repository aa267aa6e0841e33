import ./figures
import ./fixtures { alike, art, crashes, mark, read_from, study_of }
import ./sample { Place }
import ./versions { shares_by_version }

// Each version is one group. 1.0 is Before, 1.1 is After, and 1.2 is in neither.
fn three_versions(size: Size) -> Study {
  var study = study_of(["1.0", "1.1", "1.2"].flat_map(it => alike(size, 3, version: it)))
  study.set_side("1.0", :before)
  study.set_side("1.1", :after)
  study
}

fn compared(study: Study) -> Comparison {
  comparison_of(study) else panic("both sides have a version")
}

fn listed(study: Study) -> List<Text> {
  compared(study).rows.map(
    row => "{row.theme.topic} {row.change.map(it => figures.change_in_points(it)) else "unknown"}"
  )
}

fn complaint(topic: Str) -> Theme { Theme { topic, verdict: :complaint } }

test "there's a comparison only while both sides have one of the study's versions" {
  var study = three_versions(2)
  expect listed(study) == []
  (version, side) = each(("1.0", Side.before), ("1.1", Side.after))
  study.set_side(version, none)
  study.set_side("9.9", side)
  expect comparison_of(study) is none
}

test "complaints come first, then the largest change either way, and then the name" {
  var study = three_versions(3)
  (ads, lag, battery) = (mark(complaint("ads")), mark(complaint("Lag")), mark(complaint("Battery")))
  read_from(edit study, 0, [mark(art), lag, mark(crashes)])
  read_from(edit study, 0, [mark(art), lag, ads])
  read_from(edit study, 0, [mark(art)])
  expect listed(study) == ["ads unknown", "Crashes unknown", "Lag unknown", "Art unknown"]
  read_from(edit study, 1, [battery])
  for _ in 0..2 { read_from(edit study, 1, []) }
  expect listed(study) == ["Lag −67", "ads −33", "Battery +33", "Crashes −33", "Art −100"]
}

test "a third is a third, whatever the sides' sizes" {
  var study = three_versions(100)
  study.set_side("1.2", :after)
  study.add_batch(alike(300, 3, version: "1.1"), 2)
  for group in 0..4 {
    read_from(edit study, group, [mark(crashes), mark(crashes, at: 2)])
    for _ in 0..2 { read_from(edit study, group, []) }
  }

  expect listed(study) == ["Crashes 0"] and compared(study).rows[0].outcome() == :cant_tell
}

test "a search, an unfinished card and a version in neither change no figure" {
  var study = three_versions(5)
  read_from(edit study, 0, [mark(crashes)])
  read_from(edit study, 1, [])
  earlier = compared(study)
  read_from(edit study, 2, [mark(crashes), mark(art)])
  study.deal_from(1, 1)
  for theme in [crashes, complaint("Ads")] {
    study.add_mark(:dealt(3), mark(theme))
    study.add_mark(:searched(Place { group: 1, depth: 0 }), mark(theme))
  }

  expect compared(study) == Comparison { ..earlier, after: Lineup { ..earlier.after, dealt: 2 } }
  expect [earlier.rows[0].before, earlier.rows[0].after][..]
    == shares_by_version(study, crashes)[..2].map(it => it.estimate)
}

type Version = first | second | third | fourth
type Few = Size where it <= 3

// Each batch has one group. `hits` and `misses` count its cards with and without a crash.
data Batch { version: Version, hits: Few, misses: Few, unread: Few }

fn Batch.read(self) -> Size { @hits + @misses }

fn Batch.size(self) -> Size { @read() + @unread }

// Returns the share, and the least and the most that it could be.
fn plain_shares(batches: [Batch]) -> (F64, F64, F64) {
  size = F64(batches.sum(it => it.size()))
  var likely = 0.0
  for it in batches {
    if it.read() > 0 { likely += F64(it.size() * it.hits) / F64(it.read()) }
  }

  (
    likely / size,
    F64(batches.sum(it => it.hits)) / size,
    1.0 - F64(batches.sum(it => it.misses)) / size,
  )
}

test "a comparison agrees with a plain model" (
  batches: List<Batch>,
  moves: List<(Version, Side?)>,
) {
  var study = Study(:version_and_stars)
  for (version, side) in moves { study.set_side(version.name, side) }
  for batch in batches {
    study.add_batch(alike(batch.size(), 3, version: batch.version.name), 1)
    for card in 0..batch.read() {
      read_from(edit study, study.groups.size - 1, [
        mark(if card < batch.hits { crashes } else { art }),
      ])
    }
  }

  [before, after] = Side.all.map(
    side => batches.filter(
      it => it.size() > 0
        and moves.last_where(move => move.0 == it.version) == (it.version, some(side))
    )
  ) else panic("there are two sides")
  expect (comparison_of(study) is none) == (before.is_empty() or after.is_empty())
  found = comparison_of(study) else return
  for (lineup, own) in [(found.before, before), (found.after, after)] {
    expect (lineup.size, lineup.read) == (own.sum(it => it.size()), own.sum(it => it.read()))
    expect lineup.unknown.map(it => it.size).sorted()
      == own.filter(it => it.read() == 0).map(it => it.size()).sorted()
    expect Set.of(lineup.versions) == Set.of(own.map(it => "{it.version.name}"))
  }

  crash_row = found.rows.first_where(it => it.theme == crashes)
  expect (crash_row is none) == (before + after).all(it => it.hits == 0)
  row = crash_row else return
  expect (row.change is none) == (found.before.read == 0 or found.after.read == 0)
  change = row.change else return
  ((was, was_least, was_most), (now, now_least, now_most)) =
    (plain_shares(before), plain_shares(after))
  whole = F64(change.whole)
  expect (F64(change.likely) / whole).is_near(now - was, 1.0 / whole)
  expect F64(change.low) / whole >= now_least - was_most - 1e-9
  expect F64(change.high) / whole <= now_most - was_least + 1e-9
  expect change.is_exact == (before + after).all(it => it.unread == 0)
  expect change.has_unknown() == (before + after).any(it => it.read() == 0)
}

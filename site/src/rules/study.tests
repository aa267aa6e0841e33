// Takes a study through random steps beside a plain model, and reads its exports back.
import csv
import json { Json }
import ./fixtures { alike, art, crashes, mark, read_from, study_of }
import ./markdown { markdown }
import ./marks { Verdict }
import ./report { report_of }
import ./spreadsheets { quotes_sheet }

data Saved { decks: Decks, work: Work }
Saved is Json

fn saved_text(study: Study) -> Text {
  json.encode(Saved { decks: study.decks(), work: study.work() })
}

fn opened(text: Str) -> Study? {
  saved = try json.try_decode<Saved>(text)
  Study.restore(saved.decks, saved.work)
}

// With so few topics, the steps often meet.
type Topic = ads | lag | art
data Opinion { topic: Topic, verdict: Verdict }
type Few = Size where it <= 4

type Step =
  | paste(Few)
  | deal(Few)
  | deal_from(u8)
  | read(List<Opinion>)
  | mark_card(u8, Opinion)
  | unmark_card(u8)
  | mark_result(u8, Opinion)
  | rename(Topic, Topic)
  | reload

// There's one of these for each review. `card` is its turn, if it has been dealt.
data Row {
  place: Place,
  text: Text,
  card: Size? = none,
  is_read: Bool = false,
  on_card: List<Opinion> = [],
  on_result: List<Opinion> = [],
}

fn mark_for(it: Opinion, at: Size) -> Mark {
  mark(Theme { topic: it.topic.name, verdict: it.verdict }, at: at)
}

fn paste(edit study: Study, edit rows: List<Row>, counts: [Size]) {
  first = study.groups.size
  var reviews = List<Review>()
  for at, count in counts {
    for _ in 0..count {
      reviews.push(Review { stars: at + 1, version: "1.0", text: "No{rows.size + reviews.size}" })
    }
  }

  study.add_batch(reviews, rows.size)
  for review in reviews {
    group = first + review.stars - 1
    depth = study.groups[group].deck.find(review) else panic("it's in the group for its stars")
    rows.push(Row { place: Place { group, depth }, text: review.text })
  }
}

// `turn` tells this step's marks from the others'.
fn take_step(edit study: Study, edit rows: List<Row>, step: Step, turn: Size) {
  match step {
    :paste(count) => paste(edit study, edit rows, [count + 1])
    :deal(count) => study.deal(count)
    :deal_from(group) => study.deal_from(group % study.groups.size, 1)
    :read(opinions) => {
      card = rows.count(row => row.is_read)
      if rows.find_where(row => row.card == card) is some(at) {
        for n, it in opinions { study.add_mark(:dealt(card), mark_for(it, 1000 * turn + n)) }
        rows[at].on_card += opinions
        rows[at].is_read = true
      }

      study.finish(card)
    }
    :mark_card(number, it) => {
      card = number % study.sample.cards.size
      study.add_mark(:dealt(card), mark_for(it, 1000 * turn))
      for edit row in rows {
        if row.card == card { row.on_card.push(it) }
      }
    }
    :unmark_card(number) => {
      card = number % study.sample.cards.size
      study.remove_mark(:dealt(card), copy (study.marks_from(:dealt(card)).first() else return))
      for edit row in rows {
        if row.card == card { row.on_card.remove(0) }
      }
    }
    :mark_result(number, it) => {
      edit row = rows[number % rows.size]
      study.add_mark(:searched(row.place), mark_for(it, 1000 * turn))
      row.on_result.push(it)
    }
    :rename(from, to) => {
      study.rename_topic(from.name, to.name)
      for edit row in rows {
        for edit it in row.on_card {
          if it.topic == from { it.topic = to }
        }

        for edit it in row.on_result {
          if it.topic == from { it.topic = to }
        }
      }
    }
    :reload => study = opened(saved_text(study)) else panic("what was saved is refused")
  }

  for edit row in rows {
    row.card = study.sample.cards.find_where(it => it.place == row.place)
  }
}

// Returns the share of all the reviews, and how many of those are unknown.
fn plain_estimate(rows: [Row], opinion: Opinion) -> (F64, Int) {
  var likely = 0.0, unknown = 0
  for _, group in rows.group_by(row => row.place.group) {
    read = group.filter(row => row.is_read)
    if read.is_empty() {
      unknown += group.size
    } else {
      likely += F64(group.size * read.count(row => row.on_card.has(opinion))) / F64(read.size)
    }
  }

  (100.0 * likely / F64(rows.size), unknown)
}

fn expect_exports_to_match(study: Study, rows: [Row], opinion: Opinion) {
  report = report_of(study, rows.size, true)
  sheet = csv.rows(quotes_sheet(report), ',')
    .filter(cells => cells[0] == opinion.verdict.label and cells[1] == opinion.topic.name)

  sampled = rows.filter(row => row.is_read and row.on_card.has(opinion))
  searched = rows.filter(row => row.on_result.has(opinion) and not sampled.has(row))
  quotes = sampled.map(row => "random sample: {row.text}")
    + searched.map(row => "found by search: {row.text}")
  expect sheet.map(cells => "{cells[5]}: {cells[8]}").sorted() == quotes.sorted()

  cells = sheet.first() else return
  expect sheet.all(other => other[..5] == cells[..5])
  (_, section) = markdown(report).cut_text("\n## {opinion.verdict.plural}\n")
  (_, below) = (section else "").cut_text("\n### {opinion.topic.name}\n\n")
  summary = copy (below else "\n").lines()[0]
  if sampled.is_empty() {
    expect cells[2] == "no estimate" and summary.starts_with("No estimate")
    return
  }

  // A share is rounded to a whole percent, after each group is cut to a thousandth of a review.
  (share, unknown) = plain_estimate(rows, opinion)
  shown = cells[2].replace("%", "").replace("<1", "0").replace(">99", "100").to_float() else -1.0
  expect shown.is_near(share, 0.6) and cells[4] == "{unknown}"
  expect summary.contains("{cells[2]} of all reviews") and summary.contains(cells[3])
  expect summary.ends_with("Seen in {sampled.size} of the {rows.count(row => row.is_read)} read.")
  expect summary.contains("unknown") == (unknown > 0)
  expect (cells[3] == "exact") == rows.all(row => row.is_read)
}

test "the exports agree with a plain model, whatever is done to a study" (
  first_batch: (Few, Few),
  steps: List<Step>,
) {
  var study = Study(:version_and_stars), rows = List<Row>()
  paste(edit study, edit rows, [first_batch.0 + 1, 3 * first_batch.1 + 1])
  take_step(edit study, edit rows, :deal(4), 0)
  for turn, step in steps { take_step(edit study, edit rows, step, turn) }
  for topic in Topic.all {
    for verdict in Verdict.all {
      expect_exports_to_match(study, rows, Opinion { topic, verdict })
    }
  }
}

test "the sides are saved, and a study from before there were any opens with none" {
  var study = study_of(alike(3, 1))
  read_from(edit study, 0, [mark(crashes)])
  older = saved_text(study).replace(`,"sides":{}`, "")
  expect not older.contains("sides") and opened(older) == study
  study.set_side("1.0", :after)
  expect opened(saved_text(study))?.sides.get("1.0") == Side.after
}

test "a saved study that has been tampered with is refused" {
  var study = study_of(alike(3, 1) + alike(5, 2))
  read_from(edit study, 0, [mark(crashes)])
  read_from(edit study, 0, [])
  study.add_mark(:searched(Place { group: 1, depth: 4 }), mark(art))
  text = saved_text(study)
  expect opened(text) == study

  (sound, damaged) = each(
    (`"sizes":[3,5]`, `"sizes":[3,50]`),
    (`"read_count":2`, `"read_count":3`),
    (`"depth":1`, `"depth":0`),
    (`"depth":1`, `"depth":2`),
    (`"depth":4`, `"depth":5`),
    (`"group":1`, `"group":2`),
  )

  expect text.contains(sound) and opened(text.replace(sound, damaged)) is none
}

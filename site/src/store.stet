// The study that's open. Every change to it goes through here, and is saved in the browser.
import json { Json }
import storage
import ./drafts
import ./example/launch { example_study }
import ./rules/findings { findings_of }
import ./rules/groups { Grouping, Review }
import ./rules/marks { Mark }
import ./rules/sides { Side }
import ./rules/study { Decks, Source, Study, Work }
import ./rules/topics { Vocabulary }

type Part = decks(Decks) | work(Work) | example_flag | work_key(Text)
Part is Json

data Backup { decks: Decks, work: Work }
Backup is Json { is_saved = true }

live shelf = storage.records<Part>("study", on.outside_change: load())

// It has no groups until some reviews have been pasted.
pub var study = Study(:version_and_stars)
pub var is_example = false
pub live findings = findings_of(@study.sample)
pub live vocabulary = Vocabulary(@study)
pub var is_loading = true

// This goes up whenever the study is swapped for another, such as one that another tab has saved.
pub var edition = 0
pub var was_unreadable = false

// The browser wouldn't read what's saved, so there may be a study that the page can't see.
pub live is_unavailable = @shelf.is_unavailable

// Every page test checks this after each event, so a change that isn't saved fails any test that
// makes it.
tested claim @study.groups.is_empty() or saved_study() == @study

task load_at_start {
  await until not @shelf.is_loading
  load()
  @is_loading = false
}

fn load() {
  saved = saved_study()
  @was_unreadable = saved is none and (@shelf.all.has("decks") or @shelf.unreadable.size > 0)
  @study = saved else Study(:version_and_stars)
  @is_example = saved is not none and @shelf.all.has("example")
  @edition += 1
  drafts.discard_all()
}

fn saved_study() -> Study? {
  some(:decks(decks)) = @shelf.all.get("decks") else return none
  some(:work(saved)) = @shelf.all.get(work_key()) else return none
  var work = copy saved
  work.catch_up(decks)
  Study.restore(decks, work)
}

// Each study keeps its work under a key of its own, so a save that comes late from another tab
// can't put one study's marks on another's reviews. An older study has just "work".
fn work_key() -> Text {
  if @shelf.all.get("work_key") is some(:work_key(key)) { key } else { "work" }
}

fn save_work() { @shelf.set(work_key(), :work(@study.work())) }

fn save_all() {
  @shelf.set("decks", :decks(@study.decks()))
  @shelf.set("work_key", :work_key(work_key()))
  if @is_example { @shelf.set("example", :example_flag) } else { @shelf.remove("example") }
  save_work()
  @was_unreadable = false
}

fn clear_shelf() {
  for key in @shelf.all.keys() + @shelf.unreadable { @shelf.remove(key) }
}

fn begin(take new_study: Study) {
  clear_shelf()
  @shelf.set("work_key", :work_key("work-{Random.below(1 << 53)}"))
  @study = new_study
}

pub fn open_example() {
  begin(example_study())
  @is_example = true
  save_all()
}

pub fn backup() -> Text {
  json.encode(Backup { decks: @study.decks(), work: @study.work() })
}

// Returns false, and changes nothing, if the text isn't a sound backup.
pub fn restore_backup(text: Str) -> Bool {
  saved = json.try_decode<Backup>(text) else return false
  begin(Study.restore(saved.decks, saved.work) else return false)
  save_all()
  true
}

pub fn erase() {
  clear_shelf()
  load()
}

// `grouping` only matters for a study's first batch.
pub fn add_batch(reviews: [Review], grouping: Grouping, cards: Size) {
  claim after Study.deal returned _ { save_all called }

  if @study.groups.is_empty() { begin(Study(grouping)) }
  @study.add_batch(reviews, Random.below(1 << 53))
  @study.deal(cards)
  save_all()
}

pub fn deal_from(group: Size, count: Size) {
  claim after Study.deal_from returned _ { save_work called }

  @study.deal_from(group, count)
  save_work()
}

pub fn deal(count: Size) {
  claim after Study.deal returned _ { save_work called }

  @study.deal(count)
  save_work()
}

pub fn deal_for_comparison(count: Size) {
  claim after Study.deal_for_comparison returned _ { save_work called }

  @study.deal_for_comparison(count)
  save_work()
}

pub fn finish(card: Size) {
  claim after Study.finish returned _ { save_work called }

  @study.finish(card)
  save_work()
}

pub fn add_mark(source: Source, mark: Mark) {
  claim after Study.add_mark returned _ { save_work called }

  @study.add_mark(source, mark)
  save_work()
}

pub fn take_offer(card: Size) {
  claim after Study.take_offer returned _ { save_work called }

  @study.take_offer(card)
  save_work()
}

pub fn remove_mark(source: Source, mark: Mark) {
  claim after Study.remove_mark returned _ { save_work called }

  @study.remove_mark(source, mark)
  save_work()
}

pub fn rename_topic(from: Str, to: Str) {
  claim after Study.rename_topic returned _ { save_work called }

  @study.rename_topic(from, to)
  save_work()
}

pub fn set_side(version: Str, side: Side?) {
  claim after Study.set_side returned _ { save_work called }

  @study.set_side(version, side)
  save_work()
}

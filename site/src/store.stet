// The study that's open. Every change to it goes through here, and is saved on the shelf.
import json { Json }
import ./drafts
import ./example/launch { example_study }
import ./rules/findings { findings_of }
import ./rules/groups { Grouping, Review }
import ./rules/marks { Mark }
import ./rules/sides { Side }
import ./rules/study { Decks, Source, Study, Work }
import ./rules/topics { Vocabulary }
import ./shelf { study_shelf }

data Backup { decks: Decks, work: Work }
Backup is Json { is_saved = true }

live shelf = study_shelf(on.outside_change: load())

// It has no groups until some reviews have been pasted.
pub var study = Study(:version_and_stars)
pub var is_example = false
pub live findings = findings_of(@study.sample)
pub live vocabulary = Vocabulary(@study)
pub var is_loading = true

// This goes up whenever the study is swapped for another, such as one that another tab has saved.
pub var edition = 0

// The browser read what's saved, but it doesn't make a sound study.
pub var is_saved_study_damaged = false

// The browser wouldn't read what's saved, so there may be a study that the page can't see.
pub live did_browser_refuse_to_read = @shelf.did_browser_refuse_to_read

// Every page test checks this after each event, so a change that isn't saved fails any test that
// makes it.
tested claim @study.groups.is_empty() or @shelf.saved_study() == @study

task load_at_start {
  await until not @shelf.is_loading
  load()
  @is_loading = false
}

fn load() {
  saved = @shelf.saved_study()
  @is_saved_study_damaged = saved is none and @shelf.has_signs_of_a_study()
  @study = saved else Study(:version_and_stars)
  @is_example = saved is not none and @shelf.has_the_example()
  @edition += 1
  drafts.discard_all()
}

fn save_work() { @shelf.save_work(@study) }

fn save_all() {
  @shelf.save_all(@study, @is_example)
  @is_saved_study_damaged = false
}

fn begin(take new_study: Study) {
  @shelf.clear_for_a_new_study()
  @study = new_study
}

pub fn open_example() {
  begin(example_study())
  @is_example = true
  save_all()
}

pub fn backup() -> Text {
  json.encode(Backup { decks: @study.decks(), work: @study.work() })
}

// Returns false, and changes nothing, if the text isn't a sound backup.
pub fn restore_backup(text: Str) -> Bool {
  saved = json.try_decode<Backup>(text) else return false
  begin(Study.restore(saved.decks, saved.work) else return false)
  save_all()
  true
}

pub fn erase() {
  @shelf.clear()
  load()
}

// `grouping` only matters for a study's first batch.
pub fn add_batch(reviews: [Review], grouping: Grouping, cards: Size) {
  claim after Study.deal returned _ { save_all called }

  if @study.groups.is_empty() { begin(Study(grouping)) }
  @study.add_batch(reviews, Random.below(1 << 53))
  @study.deal(cards)
  save_all()
}

pub fn deal_from(group: Size, count: Size) {
  claim after Study.deal_from returned _ { save_work called }

  @study.deal_from(group, count)
  save_work()
}

pub fn deal(count: Size) {
  claim after Study.deal returned _ { save_work called }

  @study.deal(count)
  save_work()
}

pub fn deal_for_comparison(count: Size) {
  claim after Study.deal_for_comparison returned _ { save_work called }

  @study.deal_for_comparison(count)
  save_work()
}

pub fn finish(card: Size) {
  claim after Study.finish returned _ { save_work called }

  @study.finish(card)
  save_work()
}

pub fn add_mark(source: Source, mark: Mark) {
  claim after Study.add_mark returned _ { save_work called }

  @study.add_mark(source, mark)
  save_work()
}

pub fn take_offer(card: Size) {
  claim after Study.take_offer returned _ { save_work called }

  @study.take_offer(card)
  save_work()
}

pub fn remove_mark(source: Source, mark: Mark) {
  claim after Study.remove_mark returned _ { save_work called }

  @study.remove_mark(source, mark)
  save_work()
}

pub fn rename_topic(from: Str, to: Str) {
  claim after Study.rename_topic returned _ { save_work called }

  @study.rename_topic(from, to)
  save_work()
}

pub fn set_side(version: Str, side: Side?) {
  claim after Study.set_side returned _ { save_work called }

  @study.set_side(version, side)
  save_work()
}

// How a study is kept in the browser. It's in several records, under these keys:
//
// - "decks" has the reviews, shuffled into their groups. It's large, and only changes with a batch.
// - "work-" and a random number has the cards, marks and sides. It's rewritten at every change.
// - "work_key" has the name of that key. Each study has its own, so a save that comes late from
//   another tab can't put one study's marks on another's reviews.
// - "work" takes the place of that key in an older study, which may have no "work_key".
// - "example" is there only if the study is the made-up one.
import json { Json }
import storage
import ./rules/study { Decks, Study, Work }

type Part = decks(Decks) | work(Work) | example_flag | work_key(Text)
Part is Json

// `on.outside_change` is called when another tab has saved.
pub helper study_shelf(on.outside_change) {
  live records = storage.records<Part>("study", on.outside_change: on.outside_change())

  pub live is_loading = @records.is_loading
  pub live did_browser_refuse_to_read = @records.is_unavailable

  // Returns none if there's no study, or if it's damaged.
  pub fn saved_study() -> Study? {
    some(:decks(decks)) = @records.all.get("decks") else return none
    some(:work(saved)) = @records.all.get(work_key()) else return none
    var work = copy saved
    work.catch_up(decks)
    Study.restore(decks, work)
  }

  // Whether there's any sign of a study, even one that can't be opened.
  pub fn has_signs_of_a_study() -> Bool {
    @records.all.has("decks") or @records.unreadable.size > 0
  }

  pub fn has_the_example() -> Bool { @records.all.has("example") }

  fn work_key() -> Text {
    if @records.all.get("work_key") is some(:work_key(key)) { key } else { "work" }
  }

  pub fn save_work(study: Study) { @records.set(work_key(), :work(study.work())) }

  pub fn save_all(study: Study, is_example: Bool) {
    @records.set("decks", :decks(study.decks()))
    @records.set("work_key", :work_key(work_key()))
    if is_example { @records.set("example", :example_flag) } else { @records.remove("example") }
    save_work(study)
  }

  pub fn clear() {
    for key in @records.all.keys() + @records.unreadable { @records.remove(key) }
  }

  pub fn clear_for_a_new_study() {
    clear()
    @records.set("work_key", :work_key("work-{Random.below(1 << 53)}"))
  }
}

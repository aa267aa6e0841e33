import test_tabs { BrowserTab, css, open_tab, role, wait }
import ./steps {
  launch, mark, open_backup, open_result, read_two, save_backup, start_over, start_with, work_file,
}

with test_tabs

// Each of these reloads straight after its change, since any later change would save it too.

test "a mark that was removed stays removed after a reload" {
  tab = start_with(launch())
  mark(tab, "art", "Lovely", "Praise")
  mark(tab, "music", "great", "Praise")
  tab.click("Remove Art: Lovely")
  tab.reload()
  expect tab.texts(css(".marks q")) == ["great"]
}

test "a quote that was removed stays removed after a reload" {
  tab = start_with(launch())
  open_result(tab, "ads")
  mark(tab, "ads", "many", "Complaint")
  mark(tab, "Far", "too", "Complaint")
  tab.click("Remove Ads: many")
  tab.reload()
  for target in ["Search", "Only those I've quoted"] { tab.click(target) }
  expect tab.texts(css(".quoted")) == ["Complaint: Far"]
}

test "cards that were dealt from one group are still there after a reload" {
  tab = start_with(launch())
  for button in ["Groups", "Deal 5 more from 3★ on 1.1"] { tab.click(button) }
  tab.reload()
  tab.click("Groups")
  expect tab.texts(css("tbody tr"))[2] == "3★ on 1.1 10 10% 8 0 Unknown Deal 2 more"
}

test "cards that were dealt to the unknown groups are still there after a reload" {
  tab = start_with(List.filled_by(33, version => "3,1.{version},Fine.").join("\n"))
  for button in ["Estimates", "Keep reading"] { tab.click(button) }
  tab.reload()
  expect tab.is_visible("Review 1 of 33")
}

test "a finished card is still finished after a reload" {
  tab = start_with(launch())
  tab.click("Nothing to mark")
  tab.reload()
  expect tab.is_visible("1 of 100 reviews read")
}

const later_batch = "2,1.2,Slow.\n".repeat(50)

test "a later batch and its cards are still there after a reload" {
  tab = start_with(launch())
  steps.add_batch(tab, later_batch)
  tab.reload()
  expect tab.is_visible("0 of 150 reviews read") and tab.is_visible("Review 1 of 90")
}

test "a backup that was opened is still there after a reload" {
  set_time_limit(120s)
  tab = start_with(launch())
  read_two(tab)
  saved = save_backup(tab)

  phone = open_tab("/", browser: "phone")
  open_backup(phone, saved)
  phone.reload()
  expect phone.is_visible("Review 3 of 30") and phone.texts(css("aside .share")) == ["30% + ?"]
}

test "work that a tab saves just after another has added a batch doesn't lose the study" {
  set_time_limit(120s)
  tab = start_with(launch())
  read_two(tab)
  stale = tab.stored_file(work_file(tab)) else panic("the work has been saved")
  steps.add_batch(tab, later_batch)
  wait(1s)

  // This is the save of a tab that has yet to hear of the batch.
  tab.store_file(work_file(tab), stale.body)
  if each(false, true) { tab.reload() } else { wait(1s) }
  tab.click("Estimates")
  expect tab.is_visible("Nothing has been read in 2 groups with 60 reviews (40% of all).")
  expect tab.texts(css("tbody .share")) == ["20% + ?", "60% + ?"]
}

fn numbered(count: Size) -> Text {
  List.filled_by(count, n => "1,1.0,Thing{n} is bad").join("\n")
}

// Files the card under its own first word, so that a mark on the wrong review shows.
fn read_numbered(tab: BrowserTab) {
  mark(tab, tab.texts(css(".word"))[0], "bad", "Complaint")
  tab.click("Next")
}

fn start_over_with(tab: BrowserTab, pasted: Str) {
  start_over(tab)
  tab.paste("Reviews", pasted)
  tab.click("Shuffle and deal")
}

test "marks that a tab couldn't save don't land on the study that another tab starts" {
  set_time_limit(120s)
  (tab, other) = (start_with(numbered(40)), open_tab("/"))
  tab.set_storage_full(true)
  read_numbered(tab)
  wait(1s)
  tab.set_storage_full(false)
  start_over_with(other, numbered(40))
  wait(1s)
  tab.click("Nothing to mark")
  wait(1s)
  other.click("Report")
  expect other.has_text(css(".paper"), "1 out of 40") and other.texts(css(".entry h3")) == []
}

test "whatever a tab couldn't save, it's never mixed with another tab's new study" {
  set_time_limit(240s)
  (has_batch, new_size) = each((false, 40), (false, 25), (true, 40), (true, 25))
  (tab, other) = (start_with(numbered(40)), open_tab("/"))
  tab.set_storage_full(true)
  read_numbered(tab)
  if has_batch { steps.add_batch(tab, later_batch) }
  wait(1s)
  tab.set_storage_full(false)
  start_over_with(other, numbered(new_size))
  wait(1s)
  read_numbered(tab)
  wait(1s)

  // Either study may win, but each of its marks is on the review that it was made on.
  other.reload()
  other.click("Report")
  topics = other.texts(css(".entry h3"))
  expect topics.size > 0 and other.texts(css("blockquote")) == topics.map(it => "{it} is bad")
}

test "an older study, whose work has no key of its own, still opens, saves and is erased" {
  set_time_limit(120s)
  tab = start_with(launch())
  read_two(tab)
  name = work_file(tab)
  work = tab.stored_file(name) else panic("the work has been saved")
  tab.store_file("study/work", work.body)
  for file in ["study/work_key", name] { tab.store_file(file, none) }
  tab.reload()
  tab.click("Nothing to mark")
  tab.reload()
  expect tab.is_visible("Review 4 of 30")

  steps.add_batch(tab, later_batch)
  tab.reload()
  expect tab.is_visible("3 of 150 reviews read")

  start_over(tab)
  wait(1s)
  expect ["decks", "work", "work_key"].all(key => tab.stored_file("study/{key}") is none)
}

// Steps that the page's tests share.
import test_tabs { BrowserTab, css, open_tab, role, wait }

// A group's reviews all say the same, so a test knows what will be dealt whatever the shuffle.
pub fn launch() -> Text {
  "5,1.0,Lovely art and great music.\n".repeat(60)
    + "1,1.0,The art is lovely, but it crashes all the time. Crashes ruin it!\n".repeat(30)
    + "3,1.1,Far too many ads.\n".repeat(10)
}

// Opens the page, and deals a sample of up to `cards`.
pub fn start_with(pasted: Str, cards: Int = 30) -> BrowserTab {
  tab = open_tab("/")
  tab.paste("Reviews", pasted)
  tab.type("Sample", "{cards} reviews")
  tab.click("Shuffle and deal")
  tab
}

// These are the answers to the form's question about reviews that match earlier ones.
pub fn includes_earlier() -> Text { css("input[value=includes_earlier]") }

pub fn only_new() -> Text { css("input[value=only_new]") }

pub fn word(text: Str) -> Text { css(".word", text: text) }

// Clicks the feature and the judgment, types the topic if one is given, and presses the verdict.
pub fn mark(tab: BrowserTab, feature: Str, judgment: Str, verdict: Str, topic: Str? = none) {
  tab.click(word(feature))
  tab.click(word(judgment))
  if topic is some(name) { tab.type("Topic", name) }
  tab.click(verdict)
}

// Reads the first two cards of `launch`, which leaves the group of ten unknown.
pub fn read_two(tab: BrowserTab) {
  mark(tab, "art", "Lovely", "Praise")
  tab.click("Next")
  mark(tab, "art", "lovely", "Praise")
  mark(tab, "crashes", "time", "Complaint")
  mark(tab, "Crashes", "ruin", "Complaint")
  tab.click("Next")
}

pub fn ads(count: Size) -> Text { "1,1.0,The ads are endless\n".repeat(count) }

pub fn crashes(count: Size, version: Str) -> Text {
  "1,{version},The crashes are constant\n".repeat(count)
}

pub fn arts(count: Size, version: Str) -> Text { "5,{version},The art is gorgeous\n".repeat(count) }

// Finishes the next cards, and marks those that are from `crashes` or `arts`.
pub fn read_cards(tab: BrowserTab, count: Int) {
  tab.click(role(:tab, "Read"))
  for _ in 0..count {
    words = tab.texts(css(".word"))
    if words.has("crashes") { mark(tab, "crashes", "constant", "Complaint") }
    if words.has("art") { mark(tab, "art", "gorgeous", "Praise") }
    tab.press("n")
  }
}

// Crashes go from 4 in 10 on 1.0 to 1 in 10 on 1.1, and every review is read.
pub fn read_small() -> BrowserTab {
  tab = start_with(crashes(4, "1.0") + arts(6, "1.0") + crashes(1, "1.1") + arts(9, "1.1"))
  read_cards(tab, 20)
  tab
}

// This leaves the form open, with nothing dealt.
pub fn paste_batch(tab: BrowserTab, pasted: Str) {
  tab.click("Add reviews")
  tab.paste("Reviews", pasted)
}

pub fn add_batch(tab: BrowserTab, pasted: Str) {
  paste_batch(tab, pasted)
  tab.click("Shuffle and deal")
}

pub fn start_over(tab: BrowserTab, answer: Str = "Erase everything") {
  for button in ["More", "Start over…", answer] { tab.click(button) }
}

// Returns the backup's text.
pub fn save_backup(tab: BrowserTab) -> Text {
  for button in ["More", "Save a backup"] { tab.click(button) }
  tab.downloads().last()?.text() else panic("it was downloaded")
}

pub fn open_backup(tab: BrowserTab, backup: Str) {
  tab.add_file("backup.json", "application/json", backup.bytes)
  tab.type(css("input[accept='.json']"), "backup.json")
}

pub fn compare(tab: BrowserTab, after: Str = "1.1") {
  for target in ["Compare", "1.0 in Before", "{after} in After"] { tab.click(target) }
}

// Presses one of the report's Download buttons, and returns the file's text.
pub fn downloaded(tab: BrowserTab, kind: Str) -> Text {
  for button in ["Report", "Download {kind}"] { tab.click(button) }
  tab.downloads().last()?.text() else panic("it was downloaded")
}

// Searches for a review, and opens the first one that's found.
pub fn open_result(tab: BrowserTab, words: Str) {
  tab.click(role(:tab, "Search"))
  tab.type("Search the reviews", words)
  wait(1s)
  tab.click(css("tbody tr:first-child .result"))
}

// Returns the name of the file in which the open study's work is saved.
pub fn work_file(tab: BrowserTab) -> Text {
  wait(1s)
  saved = tab.stored_file("study/work_key") else panic("the study has been saved")
  "study/{saved.text().split('"').list().last_where(it => it.starts_with("work-")) else "work"}"
}

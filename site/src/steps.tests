// Steps that the page's tests share.
import test_tabs { BrowserTab, css, open_tab, role, wait }

// A group's reviews all say the same, so a test knows what will be dealt whatever the shuffle.
pub fn launch() -> Text {
  "5,1.0,Lovely art and great music.\n".repeat(60)
    + "1,1.0,The art is lovely, but it crashes all the time. Crashes ruin it!\n".repeat(30)
    + "3,1.1,Far too many ads.\n".repeat(10)
}

// Opens the page, and deals a sample of up to 30.
pub fn start_with(pasted: Str) -> BrowserTab {
  tab = open_tab("/")
  tab.paste("Reviews", pasted)
  tab.type("Sample", "30 reviews")
  tab.click("Shuffle and deal")
  tab
}

// These are the answers to the form's question about reviews that match earlier ones.
pub fn includes_earlier() -> Text { css("input[value=includes_earlier]") }

pub fn only_new() -> Text { css("input[value=only_new]") }

pub fn word(text: Str) -> Text { css(".word", text: text) }

// Clicks the feature and the judgment, and then the verdict's button.
pub fn mark(tab: BrowserTab, feature: Str, judgment: Str, verdict: Str) {
  tab.click(word(feature))
  tab.click(word(judgment))
  tab.click(verdict)
}

// Reads the first two cards of `launch`, which leaves the group of ten unknown.
pub fn read_two(tab: BrowserTab) {
  mark(tab, "art", "Lovely", "Praise")
  tab.click("Next")
  mark(tab, "art", "lovely", "Praise")
  mark(tab, "crashes", "time", "Complaint")
  mark(tab, "Crashes", "ruin", "Complaint")
  tab.click("Next")
}

// Searches for a review, and opens the first one that's found.
pub fn open_result(tab: BrowserTab, words: Str) {
  tab.click(role(:tab, "Search"))
  tab.type("Search the reviews", words)
  wait(1s)
  tab.click(css("tbody tr:first-child .result"))
}

// Returns the name of the file in which the open study's work is saved.
pub fn work_file(tab: BrowserTab) -> Text {
  wait(1s)
  saved = tab.stored_file("study/work_key") else panic("the study has been saved")
  "study/{saved.text().split('"').list().last_where(it => it.starts_with("work-")) else "work"}"
}

import csv
import test_tabs { BrowserTab, css }
import ../steps {
  add_batch, ads, arts, compare, crashes, downloaded, launch, mark, open_result, read_small,
  read_two, start_with,
}

with test_tabs

fn open_report() -> BrowserTab {
  tab = start_with(launch())
  read_two(tab)
  open_result(tab, "ads")
  mark(tab, "ads", "many", "Complaint")
  for button in ["Done", "Report"] { tab.click(button) }
  tab
}

const expected = """
  # What players are saying

  Based on a random sample of 2 out of 100 reviews, in 3 groups. Each group is weighted by its true size, and a review counts once for each complaint or point of praise.

  Nothing has been read in 1 group with 10 reviews (10% of all). These are unknown: 3★ on 1.1. The shares add nothing for them, and the ranges allow for anything in them.

  ## Complaints

  ### Crashes

  About 30% of all reviews, plus any in unknown groups (95% range 1–97%). Seen in 1 of the 2 read.

  > “The art is lovely, but it crashes all the time. …” (1★, 1.0, random sample)

  ### Ads

  No estimate, since it was only found by searching.

  > “Far too many ads.” (3★, 1.1, found by search)

  ## Praise

  ### Art

  About 90% of all reviews, plus any in unknown groups (95% range 15–100%). Seen in 2 of the 2 read.

  > “Lovely art and great music.” (5★, 1.0, random sample)

  > “The art is lovely, but it crashes all the time. …” (1★, 1.0, random sample)

  """

test "the exports have the figures, the unknown groups, and where each quote came from" {
  set_time_limit(120s)
  tab = open_report()
  for button in ["Copy as Markdown", "Download Markdown", "Download CSV"] { tab.click(button) }
  expect tab.copied() == expected
  expect tab.downloads()[0].text() == expected
  expect tab.downloads()[1].text().lines()[1..3] == [
    `"Complaint","Crashes","30%","1–97%","10","random sample","1","'1.0","The art is lovely, but it crashes all the time. …"`,
    `"Complaint","Ads","no estimate","","","found by search","3","'1.1","Far too many ads."`,
  ]
}

test "the preview follows the choice of quotes" {
  set_time_limit(120s)
  tab = open_report()
  expect tab.texts(css("h3")) == ["Crashes", "Ads", "Art"] and tab.is_visible("Found by search")
  expect tab.has_text(css(".caveat"), "These are unknown: 3★ on 1.1.")
  tab.click("Add quotes found by search")
  tab.type("Quotes from the sample", "Up to 1 for each")
  expect tab.texts(css("blockquote"))
    == ["The art is lovely, but it crashes all the time. …", "Lovely art and great music."]
}

test "with nothing read, the report has only its method and its unknown groups" {
  tab = start_with(ads(3) + "5,1.0,Lovely art")
  expect downloaded(tab, "CSV").replace("\"", "").lines()
    == ["Verdict,Topic,Share,95% range,Reviews in unknown groups,Source,Stars,Version,Quote"]
  expect tab.is_visible("Estimates and quotes will appear here once you've marked some reviews.")

  text = downloaded(tab, "Markdown")
  expect not text.contains("##")
  expect text.ends_with(
    "\nNothing has been read in 2 groups with 4 reviews (100% of all). These are unknown: 1★ on 1.0, 5★ on 1.0. The shares add nothing for them, and the ranges allow for anything in them.\n"
  )
}

const small_section = """

  ## Before and after

  Different players reviewed each version, so a change doesn't prove its cause.

  Before: 1.0. 10 of 10 reviews read.

  After: 1.1. 10 of 10 reviews read.

  | Verdict | Topic | Before | After | Change in points | 95% range | Result |
  | --- | --- | --- | --- | --- | --- | --- |
  | Complaint | Crashes | 40% (exact) | 10% (exact) | −30 | exact | Less common |
  | Praise | Art | 60% (exact) | 90% (exact) | +30 | exact | More common |

  """

test "a comparison adds a section and a CSV, and leaves the rest of the exports as they were" {
  set_time_limit(240s)
  tab = read_small()
  (markdown, quotes) = (downloaded(tab, "Markdown"), downloaded(tab, "CSV"))
  compare(tab)
  expect downloaded(tab, "Markdown")
    == markdown.replace("\n## Complaints", "{small_section}\n## Complaints")
  expect downloaded(tab, "CSV") == quotes
  expect downloaded(tab, "comparison CSV").replace("\"", "").lines() == [
    "Verdict,Topic,Before versions,Before share,Before 95% range,Before reviews in unknown groups,After versions,After share,After 95% range,After reviews in unknown groups,Change in points,Change 95% range,Result",
    "Complaint,Crashes,'1.0,40%,exact,0,'1.1,10%,exact,0,-30,exact,Less common",
    "Praise,Art,'1.0,60%,exact,0,'1.1,90%,exact,0,+30,exact,More common",
  ]
  expect tab.downloads().last()?.body.starts_with("\u{feff}") == true
  expect tab.texts(css(".paper h2")) == ["Before and after", "Complaints", "Praise"]

  for target in ["Compare", "1.1 in Neither"] { tab.click(target) }
  expect downloaded(tab, "Markdown") == markdown and downloaded(tab, "CSV") == quotes
  expect tab.count(css(".comparison")) == 0 and not tab.is_visible("Download comparison CSV")
}

test "cards that were marked with one press are compared like any others" {
  set_time_limit(240s)
  tab = start_with(crashes(4, "1.0") + arts(6, "1.0") + crashes(1, "1.1") + arts(9, "1.1"))
  var presses = 0
  for _ in 0..20 {
    if tab.is_visible("Mark it the same way") {
      tab.click("Mark it the same way")
      presses += 1
    } else if tab.texts(css(".word")).has("crashes") {
      mark(tab, "crashes", "constant", "Complaint")
    } else {
      mark(tab, "art", "gorgeous", "Praise")
    }

    tab.click("Next")
  }

  expect presses == 18
  compare(tab)
  expect tab.texts(css("tbody tr")) == [
    "Crashes 40% exact 10% exact −30 exact Less common",
    "Art 60% exact 90% exact +30 exact More common",
  ]
  expect downloaded(tab, "Markdown").contains(small_section)
  expect csv.rows(downloaded(tab, "comparison CSV"), ',')[1..].map(row => row[10]) == ["-30", "+30"]
}

test "the printed comparison and its exports give each side's unknown groups" {
  set_time_limit(240s)
  tab = read_small()
  compare(tab)
  add_batch(tab, "3,1.1,Fine\n".repeat(10))
  after = "After: 1.1. 10 of 20 reviews read. Unknown: 10 reviews, in 3★ on 1.1 (batch 2)."
  markdown = downloaded(tab, "Markdown")
  expect markdown.contains("\n{after}\n")
  expect markdown.contains(
    "| Crashes | 40% (exact) | 5% + ? (5–55%) | −35 ? | −35 to +15 | Can't tell yet |"
  )
  expect downloaded(tab, "comparison CSV").replace("\"", "").lines()[1]
    == "Complaint,Crashes,'1.0,40%,exact,0,'1.1,5% + ?,5–55%,10,−35 ?,−35 to +15,Can't tell yet"

  tab.set_printing(true)
  expect tab.is_visible(after) and tab.is_visible(caution)
  expect tab.texts(css(".comparison tbody tr")) == [
    "Crashes 40% exact 5% + ? 5–55% −35 ? −35 to +15 Can't tell yet",
    "Art 60% exact 45% + ? 45–95% −15 ? −15 to +35 Can't tell yet",
  ]
}

// Returns the one quote that the report has, which must be the same in both of its exports.
fn only_quote(tab: BrowserTab) -> Text {
  (markdown, sheet) = (downloaded(tab, "Markdown"), downloaded(tab, "CSV"))
  [_, [.., quote]] = csv.rows(sheet.replace("\u{feff}", ""), ',') else panic("there's one quote")
  expect tab.texts(css("blockquote")) == [quote]
  expect markdown.contains("\n> “{quote.replace("<", "\\<")}” (1★, 1.0, ")
  quote
}

fn quote_from_card(pasted: Str, feature: Str, judgment: Str) -> Text {
  tab = start_with(pasted)
  mark(tab, feature, judgment, "Complaint")
  tab.press("n")
  only_quote(tab)
}

test "a quote isn't cut at a period that a lowercase letter or a digit follows" {
  set_time_limit(240s)
  (text, feature, judgment, cut): (Text, Text, Text, Text?) = each(
    ("I would not say the U.S. servers are stable", "servers", "stable", none),
    ("Nobody thinks 1 vs. 1 matchmaking is fair", "matchmaking", "fair", none),
    ("The ads are fine at 1st but by lv. 5 they never stop", "ads", "fine", none),
    ("I wish I could say... the controls are good", "controls", "good", none),
    (
      "Nice art. Not even the Lv. 20 boss is hard. Bye",
      "boss",
      "hard",
      "… Not even the Lv. 20 boss is hard. …",
    ),
    ("Nice art! the ads are endless", "ads", "endless", "… the ads are endless"),
  )
  expect quote_from_card("1,1.0,{text}", feature, judgment) == (cut else text)
}

test "a quote keeps the signs that open its sentence, and takes none from the next" {
  set_time_limit(240s)
  (text, feature, judgment, quote): (Text, Text, Text, Text) = each(
    ("Good story. <30 fps is unplayable", "fps", "unplayable", "… <30 fps is unplayable"),
    ("Nice art. $20 for one skin is robbery", "skin", "robbery", "… $20 for one skin is robbery"),
    ("Nice art. $20 for one skin is robbery", "art", "Nice", "Nice art. …"),
    (
      "I ranked up. -50 points for a disconnect is unfair",
      "points",
      "unfair",
      "… -50 points for a disconnect is unfair",
    ),
    (`Lovely music. "Free" gems are fake`, "gems", "fake", `… "Free" gems are fake`),
    (
      "Buen juego. ¿Por qué hay anuncios eternos?",
      "anuncios",
      "eternos",
      "… ¿Por qué hay anuncios eternos?",
    ),
  )
  expect quote_from_card("1,1.0,{text}", feature, judgment) == quote
}

test "a quote keeps its opening sign under a title, whether it's from a card or a search" {
  set_time_limit(120s)
  tab = start_with("Stars,Version,Title,Review\n1,1.0,Greedy,$20 for one skin is robbery")
  is_searched = each(false, true)
  if is_searched { open_result(tab, "skin") }
  mark(tab, "skin", "robbery", "Complaint")
  if is_searched { tab.click("Done") } else { tab.press("n") }
  expect only_quote(tab) == "… $20 for one skin is robbery"
}

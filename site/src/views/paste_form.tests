import test_tabs { BrowserTab, css, open_tab, role, wait }
import ../steps {
  includes_earlier, launch, mark, only_new, paste_batch, read_two, start_over, start_with,
}

with test_tabs

test "a paste is summed up before it's dealt, with the lines that are left out" {
  tab = open_tab("/")
  expect tab.is_disabled("Shuffle and deal")
  tab.paste("Reviews", "5,1.0,Good\n5,1.1,Fine\n9,1.0,Wow\n2,1.0,\n1,1.0,Bad")
  expect tab.texts(css(".summary")) == ["3 reviews in 3 groups"]
  expect tab.texts(css(".left-out li"))
    == ["1 rating with no text", "Line 3 doesn't have a rating from 1 to 5"]
  tab.type("Group by", "Stars only")
  expect tab.texts(css(".summary")) == ["3 reviews in 2 groups"]
  for button in ["Shuffle and deal", "Groups"] { tab.click(button) }
  expect tab.texts(css("h1")) == ["3 reviews in 2 groups"]
}

fn left_out(tab: BrowserTab, pasted: Str) -> List<Text> {
  tab.type("Reviews", pasted)
  tab.texts(css(".left-out li"))
}

test "the first four lines that can't be read are listed with why, and the rest are counted" {
  tab = open_tab("/")
  listed = [2, 3, 4, 5].map(line => "Line {line} doesn't have a rating from 1 to 5")
  expect left_out(tab, "5,1.0,Lovely art\n" + "9,1.0,Wow\n".repeat(6))
    == listed + ["2 more lines that can't be read"]
  expect left_out(tab, "5,1.0,Lovely art\n" + "9,1.0,Wow\n".repeat(5))
    == listed + ["1 more line that can't be read"]
  expect left_out(tab, "4,It crashes")
    == ["Line 1 doesn't have a version between its rating and its text"]
  expect left_out(tab, "Review,Stars\nFun,5,really")
    == ["Line 2 has more cells than there are headings"]
}

test "the form warns just when there are more groups than reviews in the sample" {
  tab = open_tab("/")
  tab.type("Sample", "60 reviews")
  sixty = List.filled_by(60, version => "3,1.{version},Fine\n").join("")
  tab.paste("Reviews", sixty)
  expect tab.texts(css(".summary")) == ["60 reviews in 60 groups"] and warnings(tab) == []
  tab.type("Reviews", "{sixty}3,1.60,Fine")
  expect warnings(tab) == [
    "There are more groups than reviews in the sample, so the smallest groups will stay unknown until you deal more.",
  ]

  tab.type("Group by", "Stars only")
  expect tab.texts(css(".summary")) == ["61 reviews in 1 group"] and warnings(tab) == []
}

test "a UTF-16 export is opened, and a picture is turned down" {
  tab = open_tab("/")
  tab.add_file("cat.png", "image/png", [0x89, 0x50, 0xff])
  tab.drop_files("Reviews", ["cat.png"])
  expect tab.is_visible("That file couldn't be read. Save it as “CSV UTF-8”, and try again.")

  var wide: List<u8> = [0xff, 0xfe]
  for byte in "Star Rating,Review Text\n4,Nice".bytes { wide.put_le16(byte) }
  tab.add_file("play.csv", "text/csv", wide)
  tab.drop_files("Reviews", ["play.csv"])
  expect tab.texts(css(".summary")) == ["1 review in 1 group"]
  expect tab.count(role(:alert)) == 0
}

test "a CSV in Excel's older encoding gets advice that would work" {
  tab = open_tab("/")
  tab.add_file("excel.csv", "text/csv", concat(["1,1.0,It", [u8(0x92)], "s slow"]))
  tab.drop_files("Reviews", ["excel.csv"])
  expect tab.has_text(role(:alert), "CSV UTF-8")
}

test "two files that are dropped together aren't taken for just the first" {
  tab = open_tab("/")
  tab.add_file("may.csv", "text/csv", "5,1.0,Good".bytes)
  tab.add_file("june.csv", "text/csv", "1,1.1,Bad".bytes)
  tab.drop_files("Reviews", ["may.csv", "june.csv"])
  expect tab.is_disabled("Shuffle and deal") and tab.has_text(role(:alert), "one file at a time")
}

type Encoding = utf8 | marked_utf8 | utf16_little | utf16_big | latin1

// The text has no character above 255.
fn encoded(text: Str, encoding: Encoding) -> List<u8> {
  marked: Text = if encoding is :utf8 | :latin1 { text } else { "\u{feff}{text}" }
  var bytes = List<u8>()
  for char in marked.chars {
    match encoding {
      :utf8 | :marked_utf8 => bytes.extend("{char}")
      :utf16_little => bytes.put_le16(u16(Int(char)))
      :utf16_big => bytes.put_be16(u16(Int(char)))
      :latin1 => bytes.push(u8(Int(char)))
    }
  }

  bytes
}

test "whatever files are dropped, they're read in full or the form says what would work" {
  set_time_limit(120s)
  for encoding in Encoding.all {
    for count in 1..=2 {
      tab = open_tab("/", browser: "{encoding.name}-{count}")
      names = List.filled_by(count, at => "{at}.csv")
      for name in names {
        tab.add_file(name, "text/csv", encoded("1,1.0,Très cher", encoding))
      }

      tab.drop_files("Reviews", names)
      if count > 1 or encoding is :utf16_big | :latin1 {
        advice: Text = if count > 1 { "one file at a time" } else { "CSV UTF-8" }
        expect tab.is_disabled("Shuffle and deal") and tab.has_text(role(:alert), advice)
      } else {
        expect tab.value("Reviews").ends_with("1,1.0,Très cher") and tab.count(role(:alert)) == 0
        expect tab.texts(css(".summary")) == ["1 review in 1 group"]
      }

      tab.close()
    }
  }
}

test "the same paste is shuffled differently each time" {
  set_time_limit(120s)
  tab = open_tab("/")
  var first_cards = Set<Text>()
  for _ in 0..3 {
    tab.paste("Reviews", List.filled_by(200, number => "3,1.0,Number {number}").join("\n"))
    tab.click("Shuffle and deal")
    first_cards.add(tab.texts(css(".passage"))[0])
    start_over(tab)
  }

  expect first_cards.size > 1
}

const praise = "5,1.0,Great game\n".repeat(40)
const monday = "1,1.0,The crashes are constant\n".repeat(10) + praise

const tuesday =
  List.filled_by(10, n => "1,1.0,The crashes are constant on level {n}\n").join("") + praise

// Deals all of Monday's reviews, and then pastes another batch.
fn paste_after_monday(pasted: Str) -> BrowserTab {
  tab = open_tab("/")
  tab.paste("Reviews", monday)
  tab.click("Shuffle and deal")
  paste_batch(tab, pasted)
  tab
}

// Returns the question, and then its answers.
fn question(tab: BrowserTab) -> List<Text> { tab.texts(css(".which-kind > *")) }

fn asks(matches: Int, if_earlier: Int, if_new: Int) -> List<Text> {
  [
    "{matches} reviews match earlier ones. Which kind of paste is this?",
    "It includes reviews that I've pasted before (adds {if_earlier} reviews)",
    "It has only new reviews (adds {if_new} reviews)",
  ]
}

test "reviews that only match each other raise no question" {
  tab = open_tab("/")
  tab.paste("Reviews", monday)
  expect question(tab) == [] and tab.texts(css(".summary")) == ["50 reviews in 2 groups"]
}

test "other players' reviews all count, though they match earlier ones" {
  set_time_limit(240s)
  tab = paste_after_monday(tuesday)
  expect question(tab) == asks(40, 10, 50) and is_unanswered(tab)
  tab.click(only_new())
  tab.click("Shuffle and deal")
  for _ in 0..100 {
    if tab.has_text(css(".passage"), "crashes") { mark(tab, "crashes", "constant", "Complaint") }
    tab.press("n")
  }

  tab.click("Estimates")
  expect tab.texts(css("tbody tr")) == ["Crashes 20% exact 20 of 100"]
}

test "a paste that includes earlier reviews adds just the rest" {
  tab = paste_after_monday(monday + tuesday)
  expect question(tab) == asks(50, 50, 100)
  for target in [includes_earlier(), "Shuffle and deal", "Groups"] { tab.click(target) }
  expect tab.texts(css("h1")) == ["100 reviews in 4 groups"]
  expect tab.texts(css("tbody tr > :nth-child(2)")) == ["10", "40", "10", "40"]
}

test "one earlier review cancels one of two matches, and the other gets a group of its own" {
  tab = start_with("5,1.0,Lovely art")
  paste_batch(tab, "5,1.0,Lovely art\n".repeat(2))
  expect question(tab) == [
    "1 review matches an earlier one. Which kind of paste is this?",
    "It includes reviews that I've pasted before (adds 1 review)",
    "It has only new reviews (adds 2 reviews)",
  ]

  for target in [includes_earlier(), "Shuffle and deal"] { tab.click(target) }
  expect tab.is_visible("Added batch 2. Its cards follow any that were waiting.")
  tab.click("Groups")
  expect tab.texts(css("tbody tr > :first-child")) == ["5★ on 1.0", "5★ on 1.0 (batch 2)"]
}

test "the same text again is either nothing new or a whole batch, as the reader says" {
  tab = paste_after_monday(monday)
  expect question(tab) == asks(50, 0, 50)
  expect tab.texts(css(".summary")) == ["Choose an answer above"]
  tab.click(includes_earlier())
  expect tab.texts(css(".summary")) == ["No reviews to deal"]
    and tab.is_disabled("Shuffle and deal")
  tab.click(only_new())
  expect tab.texts(css(".summary")) == ["50 reviews in 2 groups"]
}

test "a later export adds only its new reviews, which are unknown until they're read" {
  set_time_limit(120s)
  tab = start_with(launch())
  read_two(tab)
  paste_batch(tab, launch() + "5,1.0,Lovely art and great music.\n".repeat(100))
  tab.click(only_new())
  expect tab.texts(css(".summary")) == ["200 reviews in 3 groups"]
  tab.click(includes_earlier())
  expect tab.texts(css(".summary")) == ["100 reviews in 1 group"]
  tab.click("Shuffle and deal")

  tab.click("Estimates")
  expect tab.is_visible("Nothing has been read in 2 groups with 110 reviews (55% of all).")
  expect tab.texts(css("tbody .share")) == ["15% + ?", "45% + ?"]
}

test "the same reviews again add nothing, if the reader says that they were pasted before" {
  tab = start_with(launch())
  paste_batch(tab, launch())
  tab.click(includes_earlier())
  expect tab.is_visible("No reviews to deal") and tab.is_disabled("Shuffle and deal")
}

test "a review of several lines is a match, whether it came from a file or was pasted" {
  set_time_limit(120s)
  sheet = "stars,version,text\r\n1,1.0,\"Crashes.\r\nAlways.\"\r\n"
  tab = open_tab("/")
  open_file(tab, sheet)
  tab.click("Shuffle and deal")
  paste_batch(tab, sheet)
  tab.click(includes_earlier())
  expect tab.texts(css(".summary")) == ["No reviews to deal"]
}

test "a changed paste is asked about afresh, and not at all if nothing matches" {
  tab = paste_after_monday(tuesday)
  tab.click(each(includes_earlier(), only_new()))
  tab.paste("Reviews", "3,1.0,Fine")
  expect question(tab) == asks(40, 11, 51) and is_unanswered(tab)
  tab.type("Reviews", "3,1.0,Fine")
  expect question(tab) == [] and tab.texts(css(".summary")) == ["1 review in 1 group"]
  tab.click("Shuffle and deal")
  expect tab.is_visible("0 of 51 reviews read")
}

test "the keyboard deals only once it has answered" {
  tab = paste_after_monday(tuesday)
  for target in [includes_earlier(), only_new()] { tab.press_in(target, "enter") }
  expect is_unanswered(tab)
  for key in ["space", "enter"] { tab.press_in(only_new(), key) }
  expect tab.is_visible("0 of 100 reviews read")
}

test "an answer is cleared when another tab deals a batch, but not when it reads a card" {
  set_time_limit(120s)
  (tab, other) = (paste_after_monday(tuesday), open_tab("/"))
  tab.click(only_new())
  other.click("Nothing to mark")
  wait(1s)
  expect tab.is_checked(only_new()) and tab.is_visible("1 of 50 reviews read")

  paste_batch(other, tuesday)
  for target in [only_new(), "Shuffle and deal"] { other.click(target) }
  wait(1s)
  expect question(tab) == asks(50, 0, 50) and is_unanswered(tab)
}

// Each of the others differs from the first in just one way.
table Line      | written: Str {
  great         | "5,1.0,Great game"
  other_stars   | "4,1.0,Great game"
  other_version | "5,1.1,Great game"
  other_text    | "5,1.0,Great art"
}

type Lines = List<Line> where 1 <= it.size <= 4
type Answer = unsaid | earlier | new

// The reader brings in some lines, may answer if she's asked, and may then try to deal.
data Turn { lines: Lines, is_file: Bool, answer: Answer, deals: Bool }
type Turns = List<Turn> where 2 <= it.size <= 4

fn open_file(tab: BrowserTab, text: Str) {
  tab.add_file("reviews.csv", "text/csv", text.bytes)
  tab.drop_files("Reviews", ["reviews.csv"])
}

fn is_unanswered(tab: BrowserTab) -> Bool {
  tab.is_disabled("Shuffle and deal")
    and not tab.is_checked(includes_earlier())
    and not tab.is_checked(only_new())
}

test "a review is left out only if the reader said that its own paste includes earlier ones" (
  turns: Turns,
) {
  set_time_limit(240s)
  var study: List<Line> = [:great, :great]
  tab = start_with(study.map(line => line.written).join("\n"))
  for number, turn in turns {
    if tab.count(css("dialog")) == 0 { tab.click("Add reviews") }

    // The blank lines make each turn's text differ from the last one's.
    text = turn.lines.map(line => line.written).join("\n") + "\n".repeat(number)
    if turn.is_file { open_file(tab, text) } else { tab.type("Reviews", text) }

    var unmatched = turn.lines.map(line => line)
    for line in study {
      if unmatched.find(line) is some(at) { _ = unmatched.remove(at) }
    }

    var added = turn.lines.map(line => line)
    if unmatched.size == added.size {
      expect tab.count(role(:radio)) == 0
    } else {
      expect is_unanswered(tab)
      if turn.answer != :unsaid {
        tab.click(if turn.answer == :new { only_new() } else { includes_earlier() })
      }

      added = match turn.answer {
        :unsaid => []
        :earlier => unmatched
        :new => added
      }
    }

    expect tab.is_disabled("Shuffle and deal") == added.is_empty()
    if turn.deals {
      // This goes around the button, so it's tried even while that's disabled.
      tab.fire_event(css("form"), "submit")
      study += added
    }

    expect tab.texts(css("aside h2"))[0] == "0 of {study.size} reviews read"
  }
}

type Change = typing | typing_and_undoing | same_file | unreadable_file | dealing | cancel | escape

test "an answer never outlasts its paste" {
  set_time_limit(240s)
  (answer, pasted) = (each(includes_earlier(), only_new()), "5,1.0,Great game\n".repeat(3))
  tab = start_with("5,1.0,Great game")
  tab.add_file("cat.png", "image/png", [0x89, 0x50, 0xff])
  paste_batch(tab, pasted)
  for change in Change.all {
    tab.click(answer)
    expect tab.is_checked(answer)
    match change {
      :typing => tab.press_in("Reviews", "enter")
      :typing_and_undoing => for key in ["x", "backspace"] { tab.press_in("Reviews", key) }
      :same_file => open_file(tab, tab.value("Reviews"))
      :unreadable_file => tab.drop_files("Reviews", ["cat.png"])
      :dealing => tab.click("Shuffle and deal")
      :cancel => tab.click("Cancel")
      :escape => tab.press("escape")
    }

    if change is :dealing | :cancel | :escape { paste_batch(tab, pasted) }
    expect is_unanswered(tab)
  }
}

const no_version_warning = "No version column was found, so these reviews will have no version. "
  + "To fix that, head the column “Version”."

fn warnings(tab: BrowserTab) -> List<Text> { tab.texts(css("form .warning")) }

fn dealt_groups(tab: BrowserTab) -> List<Text> {
  for button in ["Shuffle and deal", "Groups"] { tab.click(button) }
  tab.texts(css("tbody tr > :first-child"))
}

test "a version heading that isn't known is pointed out, and can be mended or dealt as it is" {
  sheet = "Rating,Game Version,Review\n1,1.0,Crashes\n5,1.1,Lovely"
  tab = open_tab("/")
  tab.paste("Reviews", sheet)
  expect warnings(tab) == [no_version_warning]
  if each(false, true) {
    tab.type("Reviews", sheet.replace("Game Version", "Version"))
    expect warnings(tab) == []
    expect dealt_groups(tab) == ["1★ on 1.0", "5★ on 1.1"]
  } else {
    expect dealt_groups(tab) == ["1★ on No version", "5★ on No version"]
  }
}

test "the warning is for a sheet with no version heading, and not for a blank version" {
  tab = open_tab("/")
  tab.paste("Reviews", "Rating,Review\n5,Lovely")
  expect warnings(tab) == [no_version_warning]
  for pasted in ["Rating,Version,Review\n5,,Lovely", "5,,Lovely"] {
    tab.type("Reviews", pasted)
    expect warnings(tab) == [] and tab.texts(css(".summary")) == ["1 review in 1 group"]
  }
}

table Heading | written: Str {
  plain       | "Version"
  shouted     | " APP_VERSION "
  google_play | "App Version Name"
  code_only   | "App Version Code"
  game        | "Game Version"
  misspelled  | "Verison"
  blank       | ""
}

test "however a sheet comes in, the form warns just when its versions would be lost" (
  heading: Heading,
  column: u8,
  has_tabs: Bool,
  is_file: Bool,
  is_later: Bool,
  is_by_stars: Bool,
) {
  set_time_limit(120s)
  tab = open_tab("/")
  if is_by_stars { tab.type("Group by", "Stars only") }
  if is_later {
    tab.paste("Reviews", "5,1.0,Great game")
    for button in ["Shuffle and deal", "Nothing to mark", "Add reviews"] { tab.click(button) }
  }

  var headings: List<Text> = ["Rating", "Review"], cells: List<Text> = ["1", "Crashes"]
  headings.insert(column % 3, heading.written)
  cells.insert(column % 3, "7.3")
  gap: Text = if has_tabs { "\t" } else { "," }
  sheet = "{headings.join(gap)}\n{cells.join(gap)}"
  if is_file { open_file(tab, sheet) } else { tab.paste("Reviews", sheet) }

  said = warnings(tab)
  tab.click("Shuffle and deal")
  expect tab.texts(css(".passage")) == ["Crashes"]
  expect said == if tab.has_text(css(".current"), "7.3") { [] } else { [no_version_warning] }
}

const asks_for_headings = "These columns can't be told apart, so nothing can be dealt. "
  + "Make the first row their headings, with “Stars”, “Version” and “Review” over those three."

fn is_refused(tab: BrowserTab) -> Bool {
  tab.texts(css("form .alert")) == [asks_for_headings]
    and tab.texts(css(".summary")) == ["No reviews to deal"]
    and tab.is_disabled("Shuffle and deal")
}

test "a sheet's rows aren't dealt until their headings are put on top" {
  headings = "Stars\tVersion\tReview\tDate\n"
  rows = "1\t1.0\tIt crashes badly\t2027-01-05\n5\t1.0\tLovely art\t2027-01-05\n".repeat(2)
  later = rows + "5\t1.0\t\t2027-01-06\n".repeat(2)
  tab = start_with(headings + rows)
  paste_batch(tab, later)
  expect is_refused(tab) and question(tab) == []

  // This goes around the disabled button.
  tab.fire_event(css("form"), "submit")
  expect tab.texts(css("aside h2"))[0] == "0 of 4 reviews read"

  tab.type("Reviews", headings + later)
  expect tab.texts(css(".left-out li")) == ["2 ratings with no text"]
  expect question(tab) == asks(4, 0, 4) and not tab.is_visible(asks_for_headings)
}

test "a wide sheet whose heading for the text isn't known is refused, pasted or as a file" {
  sheet = "Rating,Version,Title,Review Body\n1,1.0,Bad,It crashes"
  tab = open_tab("/")
  if each(false, true) { open_file(tab, sheet) } else { tab.paste("Reviews", sheet) }
  expect is_refused(tab)
  tab.type("Reviews", sheet.replace("Review Body", "Review"))
  expect warnings(tab) == [] and tab.texts(css(".summary")) == ["1 review in 1 group"]
}

test "one wide row of tabs needs headings, even beside a sound row" {
  (wide, sound) = ("1\t1.0\tBad\tIt crashes\n", "5\t1.0\tLovely art\n")
  tab = open_tab("/")
  for pasted in [wide, "{wide}{sound}", "{sound}{wide}"] {
    tab.type("Reviews", pasted)
    expect is_refused(tab)
  }

  tab.type("Reviews", "Stars\tVersion\tTitle\tReview\n{wide}")
  expect warnings(tab) == [] and tab.texts(css(".summary")) == ["1 review in 1 group"]
}

test "a review's commas and an empty last cell need no headings, and empty cells aren't text" {
  tab = open_tab("/")
  for pasted in ["5, 1.0, Gorgeous art, and the music is lovely", "1\t1.0\tIt crashes\t"] {
    tab.type("Reviews", pasted)
    expect warnings(tab) == [] and tab.texts(css(".summary")) == ["1 review in 1 group"]
  }

  for pasted in ["2,1.0,,,", "Stars,Version,Review\n2,1.0,,,"] {
    tab.type("Reviews", pasted)
    expect tab.texts(css(".left-out li")) == ["1 rating with no text"]
    expect tab.texts(css(".summary")) == ["No reviews to deal"]
  }
}

# Reviews

## 2027-01-09, a second look, at a8bc3a0

I drove the built page in Chromium 156, where the review below hadn't looked, and found five more
bugs. The code hasn't changed since that review, so its four are still open.

### Bugs, worst first

**1. A printed report with a long comparison leaves out whole complaints, with no warning.** Deal 100
lines of `1,1.0,The ads are endless` and 100 of `1,1.1,The ads are endless`. On the first card, mark
"ads" and "endless" as a complaint 44 times, under the topics T01 to T44. Finish it, take the offer on
the second, and finish that. Put 1.0 in Before and 1.1 in After. Print Report to a PDF, on Letter
paper, upright, with the default margins.

- Right: 44 complaints, each with its share, range and quote, as on the screen and in the Markdown.
- Seen: 37. Under "Complaints", the one that should begin each page is a blank space: T01, T08, T15,
  T22, T29, T36 and T43. So the top complaint can be among those lost. It depends on the paper, and
  this one is whole on A4. I also printed 75 random studies with a comparison, 12 to 45 complaints
  and 3 to 15 points of praise, on both Letter and A4. Of the 150 prints, 20 lost from one to five
  entries, some on each paper. The smallest had 32 entries. None without a comparison lost any.

**2. If the browser once fails to read the saved study, the page looks empty, and then replaces it.**
Deal three lines of `1,1.0,The ads are endless`, and mark and finish one. Reload, with the page's first
`indexedDB.open` made to fail with an `UnknownError`, and later ones left to work. I injected that
failure, and didn't see Chromium have it by itself. Then deal `5,2.0,Lovely art`, or press Try an
example launch.

- Right: a warning, like the page's own "The study saved in this browser couldn't be read. Starting
  another will replace it." The study is sound, and a second reload would have brought it back.
- Seen: the ordinary first screen, with no warning. After either step, a reload has only the new
  study or the example. The earlier reviews and marks are gone.

**3. A quote is cut at an abbreviation, which can reverse what the player said.** Deal these, mark the
feature and the judgment, and finish the cards.

| Line | Marked | Quoted as |
|-|-|-|
| `1,1.0,Not even the Lv. 20 boss is hard` | boss, hard | "… 20 boss is hard" |
| `2,1.0,I would not say the U.S. servers are stable` | servers, stable | "… servers are stable" |
| `2,1.0,Nobody thinks 1 vs. 1 matchmaking is fair` | matchmaking, fair | "… 1 matchmaking is fair" |
| `2,1.0,The ads are fine at 1st but by lv. 5 they never stop` | ads, fine | "The ads are fine at 1st but by lv. …" |

- Right: the whole line, since each is one sentence, and README.md says that quotes are the marked
  sentences.
- Seen: the quotes above, in the Markdown and the CSV. The first three say the opposite of the review.
  Keeping a sentence's first sign, for bug 2 of the review below, wouldn't mend these.

**4. A no-break or full-width space isn't taken for a space.** Deal these, where `⍽` is U+00A0 and `□`
is U+3000, the space on a Japanese or Chinese keyboard.

```
5,1.0,⍽
5,1.0,□
1,1.0,The ads are endless
1,1.0⍽,The ads are endless
1,1.1,The ads are endless
```

- Right: two ratings with no text are left out, as README.md says. Version 1.0 has two reviews.
- Seen: the two blanks are kept as reviews, so they add to the total that each share is out of.
  Compare lists two versions that both read "1.0", with 3 reviews and 1. This is mild.

**5. After a merge, the example reveals a wrong "true share".** Open the example, go to Estimates, and
turn on Reveal the true shares. Ads is truly 20%, and Battery 7%. Merge Ads into Battery.

- Right: the true share of the merged topic, which is at least 20%, or else none.
- Seen: Battery is estimated at 25% (16–41%), and its true share is still drawn at 7%. So the example
  seems to show a range that badly missed. This is mild, and only in the example.

### For the owner to decide

- **Should a quote that she chose by searching always be exported?** Deal
  `1,1.0,The ads are endless. One pop-up ate my save.`, and mark the first sentence on its card as a
  complaint about Ads. Find it in Search, and mark the second as one too. The report has only the first.
- **Should a heading that the page doesn't know stop a paste?** With `Rating,Version,Title,Review Body`,
  the form only says that line 1 "doesn't have a rating". It then reads the rows as if they had no
  headings, so every column after the second runs into the text, as in bug 1 of the review below.
- **May a space come before a quoted cell?** The form's own sample has a space after each comma. But
  `5, 1.0, ""` is dealt as a review, and `3, "1.0", "Nice"` has a version with quotation marks in it.

### What I tried that held

- Printing the example on Letter and A4, both ways up, with each number of quotes, and 120 random
  studies with up to 18 entries.
- Studies that were saved by the builds at 5124d39 and 63225e1 open, and have their offers.
- N in the More menu and in dialogs, even after the focus is lost. A rename that changes only the case.
- UTF-16 and Windows-1252 files, pipes as separators, and reviews that begin and end with quotation
  marks. With storage blocked, the page says that it couldn't save, and a backup still downloads.
- Formulas, HTML, Markdown and `__proto__` in topics and quotes, and Arabic, Chinese and joined emoji in
  the exports. Search's version filter, with 1.1 beside 1.10 and signs in a version.
- 210 groups in 14 batches fit a phone's width. With 500 finished cards of 700 words, each step takes
  under a second. A file of 50,000 lines, 1,000 with a quotation mark left open, is read in two seconds.

## 2027-01-09, at 422e58e

I drove the built page in Chromium, and found four bugs.

### Bugs, worst first

**1. A sheet's rows without their headings are misread, with no warning.** Deal a sheet with the
headings `Stars`, `Version`, `Review` and `Date`, and two each of the first two rows below. Then, in
Add reviews, paste two each of all three rows, with no headings. Each `→` is a tab.

```
1→1.0→It crashes badly→2027-01-05
5→1.0→Lovely art→2027-01-05
5→1.0→→2027-01-06
```

- Right: four reviews match earlier ones and two ratings have no text, so the form should say that,
  or else say that it can't read these rows. The form's hint does ask for headings, but copying just
  the rows is the natural way to "paste only what's new", as README.md advises.
- Seen: the form says "6 reviews in 2 groups", and has no question or warning. The study grows from
  4 reviews to 10. The first four are in it twice, with the date in their text, and the two ratings
  are reviews that read "2027-01-06". So the groups' sizes, which weight every share, are wrong, and
  only starting over mends them. Likewise, `2,1.0,,,` becomes a review that reads ",,".

**2. A quote loses the sign that its sentence begins with.** Deal these, mark the feature and the
judgment in each second sentence, and finish the cards. On the first, also mark "art" and "Nice".

| Line | Quoted as |
|-|-|
| `1,1.0,Nice art. $20 for one skin is robbery` | "… 20 for one skin is robbery", and "Nice art. $ …" |
| `2,1.0,Good story. <30 fps is unplayable` | "… 30 fps is unplayable" |
| `4,1.0,I ranked up. -50 points for a disconnect is unfair` | "… 50 points for a disconnect is unfair" |
| `3,1.0,Lovely music. "Free" gems are fake` | "… Free" gems are fake" |

- Right: the whole sentence, as in "… <30 fps is unplayable". README.md says that quotes are the
  marked sentences, in the player's own words.
- Seen: the quotes above, in Report, the Markdown and the CSV. The second says something that the
  player didn't. Spanish loses its "¿" too. The same happens to the first sentence under a title,
  as in Google Play's exports.

**3. After a merge, removing one of two like marks removes both.** Deal `1,1.0,The ads are endless`.
Mark "ads" and "endless" as a complaint about Ads, and again as one about Pop-ups. Finish the card,
merge Pop-ups into Ads, and go Back. The card lists "Ads: endless" twice. Remove one.

- Right: one mark is left, and Ads is still 100%. README.md said that removing a mark changes no
  other. Listing the mark just once would be right too.
- Seen: both go, and Estimates says "Nothing to estimate yet". So tidying away a double takes the
  review out of the complaint's count.

**4. A change's 95% range can hold the truth only 92 times in 100.** Before is one group of 3,569
reviews, 83 with the complaint. After is one group of 1,246, 1,202 with it. Read 11 of each.

- Right: README.md says that it must hold the truth "about 95 times in 100, or more". The worst that
  it owned to was 94.
- Seen: over all the possible samples, weighted by their chances, the written range holds the true
  change of +94.1 in 92.0%. For example, 1 of 11 and 10 of 11 gives "+34 to +94". This is mild. The
  worst cases that I found all had a share near 0% on one side and near 100% on the other.

### For the owner to decide

- **Should a second row of headings stop a paste?** Paste `Rating,Version,Review` and its rows, and
  under them `Rating,Review,Version` and `5,Lovely art,1.1`, as if from another store. The form only
  says that the second heading "doesn't have a rating", and deals a review "1.1" of version "Lovely art".
- **Is 93% near enough for a share's range?** README.md says that it may fall a little short. Take a
  group of 63 reviews, 50 with the theme and 1 read, beside one of 707, 697 with it and 29 read. The
  written range holds the truth in 92.9% of samples. The next worst that I found was about 94%.
- **Should a file that's cut short inside a quoted review be pointed out?** Its last line,
  `2,1.0,"Not bad at`, is dealt as a review. When the whole file is pasted later, that one counts twice.
- **Do README.md's Limits still stand?** Three could hurt, and each is as it says. A tab that had
  failed to save later replaced the 10 cards read in another tab with its own 2, and the other tab
  had no warning. A sheet pasted without versions and then with them counts twice. "@everyone" and
  web addresses go into the Markdown as they are.

### What I tried that held

- Six random sessions of marking, S, removing, Back, merging, searching, new batches and reloads,
  beside a separate model. Every offer and mark agreed, as did the shares and changes in both CSVs.
- S with Ctrl, as a capital, in a dialog and after a reload. Double clicks on the offer and on
  Remove, and the offer at a phone's width.
- Two tabs, a frozen tab, the browser's Back button, a full disk and a killed browser. Starting over
  and opening a backup gave the same study back, and a backup that was cut short was refused.
- Stray quotation marks, odd characters and a byte-order mark in a paste, and searches for accents,
  Chinese, emoji and signs.
- 100,000 reviews open in 6 seconds, and 700,000 in 33. Both save, compare and come back from a backup.
  With 420 groups, 1,000 finished cards and 120 themes, a mark takes 0.6 seconds.

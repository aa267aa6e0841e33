# Reviews

## 2027-01-09, at 422e58e

I drove the built page in Chromium, and found four bugs.

### Bugs, worst first

**1. A sheet's rows without their headings are misread, with no warning.** Deal a sheet with the
headings `Stars`, `Version`, `Review` and `Date`, and two each of the first two rows below. Then, in
Add reviews, paste two each of all three rows, with no headings. Each `→` is a tab.

```
1→1.0→It crashes badly→2027-01-05
5→1.0→Lovely art→2027-01-05
5→1.0→→2027-01-06
```

- Right: four reviews match earlier ones and two ratings have no text, so the form should say that,
  or else say that it can't read these rows. The form's hint does ask for headings, but copying just
  the rows is the natural way to "paste only what's new", as README.md advises.
- Seen: the form says "6 reviews in 2 groups", and has no question or warning. The study grows from
  4 reviews to 10. The first four are in it twice, with the date in their text, and the two ratings
  are reviews that read "2027-01-06". So the groups' sizes, which weight every share, are wrong, and
  only starting over mends them. Likewise, `2,1.0,,,` becomes a review that reads ",,".

**2. A quote loses the sign that its sentence begins with.** Deal these, mark the feature and the
judgment in each second sentence, and finish the cards. On the first, also mark "art" and "Nice".

| Line | Quoted as |
|-|-|
| `1,1.0,Nice art. $20 for one skin is robbery` | "… 20 for one skin is robbery", and "Nice art. $ …" |
| `2,1.0,Good story. <30 fps is unplayable` | "… 30 fps is unplayable" |
| `4,1.0,I ranked up. -50 points for a disconnect is unfair` | "… 50 points for a disconnect is unfair" |
| `3,1.0,Lovely music. "Free" gems are fake` | "… Free" gems are fake" |

- Right: the whole sentence, as in "… <30 fps is unplayable". README.md says that quotes are the
  marked sentences, in the player's own words.
- Seen: the quotes above, in Report, the Markdown and the CSV. The second says something that the
  player didn't. Spanish loses its "¿" too. The same happens to the first sentence under a title,
  as in Google Play's exports.

**3. After a merge, removing one of two like marks removes both.** Deal `1,1.0,The ads are endless`.
Mark "ads" and "endless" as a complaint about Ads, and again as one about Pop-ups. Finish the card,
merge Pop-ups into Ads, and go Back. The card lists "Ads: endless" twice. Remove one.

- Right: one mark is left, and Ads is still 100%. README.md said that removing a mark changes no
  other. Listing the mark just once would be right too.
- Seen: both go, and Estimates says "Nothing to estimate yet". So tidying away a double takes the
  review out of the complaint's count.

**4. A change's 95% range can hold the truth only 92 times in 100.** Before is one group of 3,569
reviews, 83 with the complaint. After is one group of 1,246, 1,202 with it. Read 11 of each.

- Right: README.md says that it must hold the truth "about 95 times in 100, or more". The worst that
  it owned to was 94.
- Seen: over all the possible samples, weighted by their chances, the written range holds the true
  change of +94.1 in 92.0%. For example, 1 of 11 and 10 of 11 gives "+34 to +94". This is mild. The
  worst cases that I found all had a share near 0% on one side and near 100% on the other.

### For the owner to decide

- **Should a second row of headings stop a paste?** Paste `Rating,Version,Review` and its rows, and
  under them `Rating,Review,Version` and `5,Lovely art,1.1`, as if from another store. The form only
  says that the second heading "doesn't have a rating", and deals a review "1.1" of version "Lovely art".
- **Is 93% near enough for a share's range?** README.md says that it may fall a little short. Take a
  group of 63 reviews, 50 with the theme and 1 read, beside one of 707, 697 with it and 29 read. The
  written range holds the truth in 92.9% of samples. The next worst that I found was about 94%.
- **Should a file that's cut short inside a quoted review be pointed out?** Its last line,
  `2,1.0,"Not bad at`, is dealt as a review. When the whole file is pasted later, that one counts twice.
- **Do README.md's Limits still stand?** Three could hurt, and each is as it says. A tab that had
  failed to save later replaced the 10 cards read in another tab with its own 2, and the other tab
  had no warning. A sheet pasted without versions and then with them counts twice. "@everyone" and
  web addresses go into the Markdown as they are.

### What I tried that held

- Six random sessions of marking, S, removing, Back, merging, searching, new batches and reloads,
  beside a separate model. Every offer and mark agreed, as did the shares and changes in both CSVs.
- S with Ctrl, as a capital, in a dialog and after a reload. Double clicks on the offer and on
  Remove, and the offer at a phone's width.
- Two tabs, a frozen tab, the browser's Back button, a full disk and a killed browser. Starting over
  and opening a backup gave the same study back, and a backup that was cut short was refused.
- Stray quotation marks, odd characters and a byte-order mark in a paste, and searches for accents,
  Chinese, emoji and signs.
- 100,000 reviews open in 6 seconds, and 700,000 in 33. Both save, compare and come back from a backup.
  With 420 groups, 1,000 finished cards and 120 themes, a mark takes 0.6 seconds.

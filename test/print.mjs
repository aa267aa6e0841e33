#!/usr/bin/env node
// Prints reports to PDFs and reads them back, since a page test can't split a page into sheets.
import assert from "node:assert/strict";
import { withBrowser } from "./support/browser.mjs";
import { papers, printed, squeezed } from "./support/paper.mjs";

async function printsManyComplaints(tab) {
  const topics = Array.from({ length: 44 }, (_, at) => `T${String(at + 1).padStart(2, "0")}`);
  await tab.run(async topics => {
    await steps.deal("1,1.0,The ads are endless\n".repeat(100) + "1,1.1,The ads are endless\n".repeat(100));
    for (const topic of topics) await steps.mark("ads", "endless", "Complaint", topic);
    for (const name of ["Next", "Mark it the same way", "Next"]) await steps.click(name);
    for (const name of ["Compare", "1.0 in Before", "1.1 in After", "Report"]) await steps.click(name);
  }, topics);

  const row = "100% 5–100% 100% 5–100% 0 −95 to +95 Can't tell yet";
  const entry = "About 100% of all reviews (95% range 19–100%). Seen in 2 of the 2 read. The ads are endless";
  for (const [name, paper] of Object.entries(papers)) {
    const text = await printed(tab, paper);
    const lacking = after => topics.filter(topic => !text.includes(squeezed(topic + after)));
    assert(lacking(row).length === 0, `${name} lacks the rows of ${lacking(row)}`);
    assert(lacking(entry).length === 0, `${name} lacks the complaints ${lacking(entry)}`);
  }
}

// Returns a function that gives a whole number below a limit, the same ones for the same seed.
function randomFrom(seed) {
  return limit => (seed = (seed * 48271 + 11) % 2147483647) % limit;
}

// Some reviews are longer than a sheet, and some topics and versions are wider than their column.
function drawStudy(below) {
  const words = (count, name) => Array.from({ length: count }, (_, at) => `${name}w${at}`).join(" ");
  const later = below(4) ? "1.1" : "1.1-" + "rc".repeat(20);
  const reviews = Array.from({ length: 2 + below(9) }, (_, at) =>
    `${1 + below(5)},${at % 2 ? later : "1.0"},Ads are endless ${words([0, 0, 0, 9, 40, 40, 500][below(7)], `r${at}`)}`);
  const marks = Array.from({ length: 12 + below(50) }, (_, at) => ({
    topic: `T${at}. ${below(5) ? "" : words(below(12), "t")}`,
    verdict: below(4) ? "Complaint" : "Praise",
    cards: [below(reviews.length), below(reviews.length), below(reviews.length)].slice(below(3)),
  }));
  return { reviews, marks, later, quotes: [1, 2, 3][below(3)], hasComparison: below(5) > 0, hasUnknown: below(2) > 0 };
}

async function openReport({ reviews, marks, later, quotes, hasComparison, hasUnknown }) {
  await steps.deal(reviews.join("\n"));
  for (const card of reviews.keys()) {
    const own = marks.filter(mark => mark.cards.includes(card));
    for (const { verdict, topic } of own) await steps.mark("Ads", "endless", verdict, topic);
    await steps.click(own.length > 0 ? "Next" : "Nothing to mark");
  }

  if (hasUnknown) {
    await steps.click("Add reviews");
    await steps.deal("3,1.0,Fine\n".repeat(9));
  }

  if (hasComparison) for (const name of ["Compare", "1.0 in Before", `${later} in After`]) await steps.click(name);
  await steps.click("Report");
  await steps.type("aside select", quotes);
}

// Returns the text of each paragraph, heading, quote and cell. A long table draws only the rows that
// are in view, so they're read in a window that has room for them all.
async function blocksOnScreen(tab) {
  await tab.send("Emulation.setDeviceMetricsOverride", { width: 1280, height: 20_000, deviceScaleFactor: 0, mobile: false });
  const blocks = await tab.run(async () => {
    for (const _ of [1, 2]) await new Promise(requestAnimationFrame);
    return steps.texts(".paper :is(h1, h2, h3, p, blockquote, figcaption, th, td)");
  });
  await tab.send("Emulation.clearDeviceMetricsOverride");
  return blocks.map(squeezed).filter(block => block !== "");
}

// This runs in the page, so that a study is dealt the same way each time.
function fixShuffle() {
  let count = 0;
  crypto.getRandomValues = numbers => numbers.fill(++count);
}

async function printsWhatTheScreenHas(tab, seed) {
  const study = drawStudy(randomFrom(seed));
  await tab.load(fixShuffle);
  await tab.run(openReport, study);
  const blocks = await blocksOnScreen(tab);
  const times = (block, text) => text.split(block).length - 1;
  const onScreen = blocks.join("\n");
  for (const { topic } of study.marks) assert.equal(times(squeezed(topic), onScreen), study.hasComparison ? 2 : 1);

  for (const [name, paper] of Object.entries(papers)) {
    const text = await printed(tab, paper);
    const lost = [...new Set(blocks)].filter(block => times(block, text) < times(block, onScreen));
    assert(lost.length === 0, `Study ${seed} on ${name} lacks ${lost.map(it => it.slice(0, 40)).join(" | ")}`);
  }
}

// slow/print.sh asks for more.
const studies = Number(process.argv[2] ?? 4);

await withBrowser(async open => {
  for (let seed = 1; seed <= studies; seed++) {
    const tab = await open();
    await printsWhatTheScreenHas(tab, seed);
    await tab.close();
  }

  await printsManyComplaints(await open());
});

#!/usr/bin/env node
// Prints reports to PDFs and reads them back, since a page test can't split a page into sheets.
import assert from "node:assert/strict";
import { withBrowser } from "./support/browser.mjs";
import { papers, printed, squeezed } from "./support/paper.mjs";

async function printsManyComplaints(tab) {
  const topics = Array.from({ length: 44 }, (_, at) => `T${String(at + 1).padStart(2, "0")}`);
  await tab.run(async topics => {
    await steps.deal("1,1.0,The ads are endless\n".repeat(100) + "1,1.1,The ads are endless\n".repeat(100));
    for (const topic of topics) await steps.mark("ads", "endless", "Complaint", topic);
    for (const name of ["Next", "Mark it the same way", "Next"]) await steps.click(name);
    for (const name of ["Compare", "1.0 in Before", "1.1 in After", "Report"]) await steps.click(name);
  }, topics);

  const row = "100% 5–100% 100% 5–100% 0 −95 to +95 Can't tell yet";
  const entry = "About 100% of all reviews (95% range 19–100%). Seen in 2 of the 2 read. The ads are endless";
  for (const [name, paper] of Object.entries(papers)) {
    const text = await printed(tab, paper);
    const lacking = after => topics.filter(topic => !text.includes(squeezed(topic + after)));
    assert(lacking(row).length === 0, `${name} lacks the rows of ${lacking(row)}`);
    assert(lacking(entry).length === 0, `${name} lacks the complaints ${lacking(entry)}`);
  }
}

await withBrowser(async open => {
  await printsManyComplaints(await open());
});

#!/usr/bin/env node
// Makes the browser fail to read its storage, which a page test can't do.
import assert from "node:assert/strict";
import { setTimeout as sleep } from "node:timers/promises";
import { withBrowser } from "./support/browser.mjs";

const warning = "This browser wouldn't read what's saved in it. Reloading the page may help. "
  + "If you have a study here, starting another may replace it.";

// This runs in the page. The next `window.failures` attempts to open the storage go wrong.
function breakStorage(fault, count) {
  window.failures = count;
  const open = IDBFactory.prototype.open;
  IDBFactory.prototype.open = function (...given) {
    if (window.failures-- <= 0) return open.apply(this, given);
    if (fault === "blocked") throw new DOMException("Access is denied.", "SecurityError");

    const request = Object.assign(new EventTarget(), { error: new DOMException("Internal error.", "UnknownError") });
    request.addEventListener("error", event => request.onerror?.(event));
    setTimeout(() => request.dispatchEvent(new Event("error")));
    return request;
  };
}

const texts = (tab, selector) => tab.run(selector => steps.texts(selector), selector);

// A save reaches the disk, and any other tab, a moment after it's made.
async function act(tab, action, ...values) {
  await tab.run(action, ...values);
  await sleep(500);
}

async function readOneOfThree() {
  await steps.deal("1,1.0,The ads are endless\n".repeat(3));
  await steps.mark("ads", "endless", "Complaint");
  await steps.click("Next");
}

async function warnsOfOneFailedRead(tab) {
  assert.deepEqual(await texts(tab, "main [role=alert]"), []);
  await act(tab, readOneOfThree);
  await tab.load(breakStorage, "not opened", 1);
  assert.deepEqual(await texts(tab, "main [role=alert]"), [warning]);

  await tab.load();
  assert.deepEqual(await texts(tab, "h1"), ["Review 2 of 3"]);
  await tab.run(() => steps.click("Back"));
  assert.deepEqual(await texts(tab, ".marks q"), ["endless"]);
}

async function downloadBackup() {
  const files = [];
  URL.createObjectURL = file => (files.push(file), "");
  HTMLAnchorElement.prototype.click = () => {};
  for (const name of ["More", "Save a backup"]) await steps.click(name);
  return files[0].text();
}

async function openBackup(text) {
  const chosen = new DataTransfer();
  chosen.items.add(new File([text], "backup.json"));
  const field = Object.assign(document.querySelector("input[accept='.json']"), { files: chosen.files });
  field.dispatchEvent(new Event("change", { bubbles: true }));
}

async function worksWithStorageBlocked(tab) {
  await tab.load(breakStorage, "blocked", 1000);
  assert.deepEqual(await texts(tab, "main [role=alert]"), [warning]);
  await act(tab, readOneOfThree);
  assert.deepEqual(await texts(tab, "h1"), ["Review 2 of 3"]);

  const [backup, other] = [await tab.run(downloadBackup), await tab.another()];
  await act(other, openBackup, backup);
  assert.deepEqual(await texts(other, "aside .share"), ["100%"]);
}

await withBrowser(async open => {
  await warnsOfOneFailedRead(await open());
  await worksWithStorageBlocked(await open());
});

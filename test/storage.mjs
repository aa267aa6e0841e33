#!/usr/bin/env node
// Makes the browser fail to read its storage, which a page test can't do.
import assert from "node:assert/strict";
import { setTimeout as sleep } from "node:timers/promises";
import { withBrowser } from "./support/browser.mjs";

const warning = "This browser wouldn't read what's saved in it. Reloading the page may help. "
  + "If you have a study here, starting another may replace it.";

const faults = ["not opened", "blocked", "closed", "cut short"];

// This runs in the page. The next `window.failures` attempts to use the storage go wrong.
function breakStorage(fault, count) {
  window.failures = count;
  const open = IDBFactory.prototype.open;
  IDBFactory.prototype.open = function (...given) {
    if (window.failures-- <= 0) return open.apply(this, given);
    if (fault === "blocked") throw new DOMException("Access is denied.", "SecurityError");
    if (fault !== "not opened") {
      const request = open.apply(this, given);
      request.addEventListener("success", () => {
        const database = request.result, begin = database.transaction.bind(database);
        if (fault === "closed") return database.close();
        database.transaction = (...given) => {
          const transaction = begin(...given);
          queueMicrotask(() => transaction.abort());
          return transaction;
        };
      });
      return request;
    }

    const request = Object.assign(new EventTarget(), { error: new DOMException("Internal error.", "UnknownError") });
    request.addEventListener("error", event => request.onerror?.(event));
    setTimeout(() => request.dispatchEvent(new Event("error")));
    return request;
  };
}

const texts = (tab, selector) => tab.run(selector => steps.texts(selector), selector);

// Waits until whatever the action changes is saved, and other tabs have had time to hear of it.
async function act(tab, action, ...values) {
  await tab.run(action, ...values);
  await tab.run(() => steps.saved());
  await sleep(300);
}

async function readOneOfThree() {
  await steps.deal("1,1.0,The ads are endless\n".repeat(3));
  await steps.mark("ads", "endless", "Complaint");
  await steps.click("Next");
}

async function warnsOfOneFailedRead(tab) {
  assert.deepEqual(await texts(tab, "main [role=alert]"), []);
  await act(tab, readOneOfThree);
  await tab.load(breakStorage, "not opened", 1);
  assert.deepEqual(await texts(tab, "main [role=alert]"), [warning]);

  await tab.load();
  assert.deepEqual(await texts(tab, "h1"), ["Review 2 of 3"]);
  await tab.run(() => steps.click("Back"));
  assert.deepEqual(await texts(tab, ".marks q"), ["endless"]);
}

async function downloadBackup() {
  const files = [];
  URL.createObjectURL = file => (files.push(file), "");
  HTMLAnchorElement.prototype.click = () => {};
  for (const name of ["More", "Save a backup"]) await steps.click(name);
  return files[0].text();
}

async function openBackup(text) {
  const chosen = new DataTransfer();
  chosen.items.add(new File([text], "backup.json"));
  const field = Object.assign(document.querySelector("input[accept='.json']"), { files: chosen.files });
  field.dispatchEvent(new Event("change", { bubbles: true }));
  await steps.until(() => !field.isConnected || document.body.innerText.includes("isn't a backup"), "an answer");
}

async function worksWithStorageBlocked(tab) {
  await tab.load(breakStorage, "blocked", 1000);
  assert.deepEqual(await texts(tab, "main [role=alert]"), [warning]);
  await tab.run(readOneOfThree);
  assert.deepEqual(await texts(tab, "h1"), ["Review 2 of 3"]);

  const [backup, other] = [await tab.run(downloadBackup), await tab.another()];
  await act(other, openBackup, backup);
  assert.deepEqual(await texts(other, "aside .share"), ["100%"]);
}

// Returns all that the browser has saved for the page.
async function everythingSaved() {
  const answer = request => new Promise(resolve => (request.onsuccess = () => resolve(request.result)));
  const saved = [];
  for (const { name } of await indexedDB.databases()) {
    const database = await answer(indexedDB.open(name));
    for (const store of database.objectStoreNames) {
      saved.push(await answer(database.transaction(store).objectStore(store).getAll()));
    }
    database.close();
  }
  return saved;
}

// Whatever has gone wrong, a tab has either a study or the warning.
async function expectNoEmptyLook(tab, story) {
  const [screens, alerts] = await tab.run(() => ["[role=tab]", "main [role=alert]"].map(steps.texts));
  assert.deepEqual(alerts, screens.length > 0 ? [] : [warning], `It looks empty: ${story}`);
}

async function doAllButStart() {
  await steps.type("textarea", "5,2.0,Lovely art");
  for (const key of "nspc") document.body.dispatchEvent(new KeyboardEvent("keydown", { key, bubbles: true }));
  for (const name of ["focus", "online", "pageshow"]) window.dispatchEvent(new Event(name));
  document.dispatchEvent(new Event("visibilitychange"));
}

async function neverLooksEmpty(tab, fault, isOpenFirst) {
  const story = `${fault}, in a tab that was opened ${isOpenFirst ? "before" : "after"} the study was saved`;
  const other = await tab.another();
  if (isOpenFirst) {
    await tab.load(breakStorage, fault, 0);
    await tab.run(() => (window.failures = 1));
  }

  await act(other, () => steps.deal("1,1.0,The ads are endless\n".repeat(3)));
  const saved = await other.run(everythingSaved);
  if (!isOpenFirst) await tab.load(breakStorage, fault, 1);
  await act(tab, () => steps.until(() => window.failures <= 0, "the failure"));
  await expectNoEmptyLook(tab, story);

  await act(tab, doAllButStart);
  await act(tab, openBackup, "not a backup");
  await expectNoEmptyLook(tab, story);
  assert.deepEqual(await other.run(everythingSaved), saved, story);

  // A later read works, though it may be only of the part that has changed.
  await act(other, () => steps.click("Nothing to mark"));
  await expectNoEmptyLook(tab, `${story}, and then changed`);
  await tab.load();
  assert.deepEqual(await texts(tab, "h1"), ["Review 2 of 3"], story);
}

const openExample = () => steps.click("Try an example launch");

// What she goes on to start is saved whole, with nothing of what the page couldn't see.
async function goesOn(tab, earlier, later, ...values) {
  await act(tab, earlier);
  await tab.load(breakStorage, "not opened", 1);
  await act(tab, later, ...values);
  const shown = await texts(tab, ".app");
  assert.equal((await texts(tab, ".example-notice")).length, later === openExample ? 1 : 0);
  assert.equal((await texts(tab, ".passage")).length, 1);
  await tab.load();
  assert.deepEqual(await texts(tab, ".app"), shown, `${later.name} after ${earlier.name}`);
}

await withBrowser(async open => {
  for (const fault of faults) {
    for (const isOpenFirst of [false, true]) await neverLooksEmpty(await open(), fault, isOpenFirst);
  }

  const source = await open();
  await source.run(readOneOfThree);
  const backup = await source.run(downloadBackup);
  for (const earlier of [readOneOfThree, openExample]) {
    for (const later of [readOneOfThree, openExample, openBackup]) await goesOn(await open(), earlier, later, backup);
  }

  await warnsOfOneFailedRead(await open());
  await worksWithStorageBlocked(await open());
});

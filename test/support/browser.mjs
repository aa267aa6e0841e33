// Drives the built site in Chromium, for what a page test can't do.
import { spawn } from "node:child_process";
import { once } from "node:events";
import { mkdtempSync, rmSync } from "node:fs";
import { readFile } from "node:fs/promises";
import { createServer } from "node:http";
import { tmpdir } from "node:os";
import { extname, join } from "node:path";

const types = { ".html": "text/html", ".js": "text/javascript", ".svg": "image/svg+xml" };

async function serve(site) {
  const server = createServer(async (request, response) => {
    const path = request.url === "/" ? "/index.html" : request.url;
    const body = await readFile(join(site, path)).catch(() => null);
    response.writeHead(body ? 200 : 404, { "content-type": types[extname(path)] ?? "text/plain" });
    response.end(body);
  });
  await once(server.listen(0, "127.0.0.1"), "listening");
  return server;
}

// Returns a function that sends one DevTools command, and waits for its answer.
function connect(chromium) {
  const waiting = new Map();
  let count = 0, rest = "";
  chromium.stdio[4].setEncoding("utf8").on("data", chunk => {
    const messages = (rest + chunk).split("\0");
    rest = messages.pop();
    for (const message of messages.map(JSON.parse)) waiting.get(message.id)?.(message);
  });

  return (method, params = {}, sessionId) => new Promise((resolve, reject) => {
    waiting.set(++count, ({ result, error }) =>
      error ? reject(new Error(`${method}: ${error.message}`)) : resolve(result));
    chromium.stdio[3].write(JSON.stringify({ id: count, method, params, sessionId }) + "\0");
  });
}

// This runs in the page, and gives it the steps that a reader takes.
function addSteps() {
  const all = selector => [...document.querySelectorAll(selector)];
  const settle = () => new Promise(resolve => setTimeout(resolve));
  const until = async (find, what) => {
    for (const start = Date.now(); Date.now() - start < 30_000; await settle()) {
      const found = find();
      if (found) return found;
    }
    throw new Error(`never found ${what} in: ${document.body.innerText.slice(0, 600)}`);
  };
  const click = async (name, selector = "button, input, [role=menuitem]") => {
    const isNamed = it => [it.ariaLabel, it.firstChild?.textContent, it.textContent.trim()].includes(name);
    (await until(() => all(selector).find(it => isNamed(it) && !it.disabled), name)).click();
    await settle();
  };
  const type = async (selector, text) => {
    const field = await until(() => all(selector)[0], selector);
    field.value = text;
    for (const name of ["input", "change"]) field.dispatchEvent(new Event(name, { bubbles: true }));
    await settle();
  };

  window.steps = {
    click,
    type,
    until,
    texts: selector => all(selector).map(it => it.innerText.trim()),
    loaded: () => until(() => all("main:not([aria-busy])").length, "a screen"),

    // The page objects to being closed until its changes are on disk.
    saved: () => until(() => dispatchEvent(new Event("beforeunload", { cancelable: true })), "it saved"),
    async deal(pasted) {
      await type("textarea", pasted);
      await click("Shuffle and deal");
    },
    async mark(feature, judgment, verdict, topic) {
      for (const word of [feature, judgment]) await click(word, ".word");
      if (topic) await type("[role=combobox]", topic);
      await click(verdict);
    },
  };
}

async function openTab(send, address, browserContextId) {
  const { targetId } = await send("Target.createTarget", { url: "about:blank", browserContextId, newWindow: true });
  const { sessionId } = await send("Target.attachToTarget", { targetId, flatten: true });
  const tab = {
    send: (method, params) => send(method, params, sessionId),
    another: () => openTab(send, address, browserContextId),
    close: () => send("Target.closeTarget", { targetId }),

    // Runs a function in the page, and returns what it does.
    async run(action, ...values) {
      const expression = `(${action})(...${JSON.stringify(values)})`;
      const { result, exceptionDetails } =
        await tab.send("Runtime.evaluate", { expression, awaitPromise: true, returnByValue: true });
      if (exceptionDetails) throw new Error(exceptionDetails.exception.description);
      return result.value;
    },

    // `prepare` runs before the page's own code, for this one load.
    async load(prepare = () => {}, ...values) {
      const source = `(${addSteps})(); (${prepare})(...${JSON.stringify(values)})`;
      const { identifier } = await tab.send("Page.addScriptToEvaluateOnNewDocument", { source });
      await tab.send("Page.navigate", { url: address });
      await tab.run(() => steps.loaded());
      await tab.send("Page.removeScriptToEvaluateOnNewDocument", { identifier });
    },
  };
  await tab.send("Page.enable");
  await tab.load();
  return tab;
}

// Calls `use` with a function that opens the page in a browser with nothing saved.
export async function withBrowser(use) {
  const server = await serve(process.env.SITE);
  const profile = mkdtempSync(join(tmpdir(), "review-sampler-"));
  const flags = ["--headless", "--remote-debugging-pipe", "--window-size=1280,900", `--user-data-dir=${profile}`];

  // This is the same setting that `stet test` goes by.
  if (process.env.STET_NO_BROWSER_SANDBOX === "1") flags.push("--no-sandbox");
  const chromium = spawn(process.env.CHROME_PATH || process.env.CHROME || "chromium", flags, {
    stdio: ["ignore", "ignore", "ignore", "pipe", "pipe"],
    timeout: 600_000,
  });
  const [send, closed] = [connect(chromium), once(chromium, "close")];
  try {
    await use(async () => {
      const { browserContextId } = await send("Target.createBrowserContext");
      return openTab(send, `http://127.0.0.1:${server.address().port}/`, browserContextId);
    });
  } finally {
    send("Browser.close");
    await closed;
    server.close();
    rmSync(profile, { recursive: true, force: true, maxRetries: 5 });
  }
}

// Serves the built page, and drives Chromium for the scripts beside this file.
import { spawn, spawnSync } from "node:child_process";
import { once } from "node:events";
import fs from "node:fs";
import http from "node:http";
import os from "node:os";
import path from "node:path";
import { test } from "node:test";
import { setTimeout as sleep } from "node:timers/promises";

const { CHROME, CHROME_PATH, SITE, SKIP_FILE } = process.env;
const chromium = [CHROME, CHROME_PATH, "chromium", "chromium-browser", "google-chrome"]
  .find(name => name && spawnSync(name, ["--version"]).status === 0);
if (!chromium) {
  fs.writeFileSync(SKIP_FILE, "Chromium wasn't found.");
  process.exit(0);
}

const types = {
  ".html": "text/html", ".js": "text/javascript", ".css": "text/css", ".wasm": "application/wasm",
};

// Files whose names match this aren't served.
export const outage = { of: null };
const server = http.createServer((request, response) => {
  const file = path.join(SITE, request.url === "/" ? "index.html" : path.normalize(request.url));
  if (!fs.existsSync(file) || outage.of?.test(file)) return response.writeHead(404).end();
  response.setHeader("content-type", types[path.extname(file)] ?? "image/svg+xml");
  response.end(fs.readFileSync(file));
});
await once(server.listen(0, "127.0.0.1").unref(), "listening");
const url = `http://127.0.0.1:${server.address().port}/`;
export const loading = "nav[aria-busy=true]";
export const loaded = "nav:not([aria-busy=true])";

// Chromium with a profile of its own, driven by the DevTools protocol over a pipe.
class Browser {
  profile = fs.mkdtempSync(path.join(os.tmpdir(), "snip-"));
  replies = [];

  start() {
    const flags = ["--headless", "--remote-debugging-pipe", `--user-data-dir=${this.profile}`];
    if (process.getuid() === 0) flags.push("--no-sandbox"); // It has none for root.
    const stdio = ["ignore", "ignore", "ignore", "pipe", "pipe"];
    this.process = spawn(chromium, flags, { stdio, detached: true });
    let rest = "";
    this.process.stdio[4].setEncoding("utf8").on("data", text => {
      const messages = (rest + text).split("\0");
      rest = messages.pop();
      for (const reply of messages.map(each => JSON.parse(each))) this.replies[reply.id]?.(reply);
    });
  }

  async kill() {
    process.kill(-this.process.pid, "SIGKILL");
    await once(this.process, "close");
  }

  send(method, params, sessionId) {
    const id = this.replies.length;
    this.process.stdio[3].write(JSON.stringify({ id, method, params, sessionId }) + "\0");
    return new Promise(resolve => this.replies.push(reply => resolve(reply.result)));
  }

  // Gives a function that runs another in the new tab, and returns its answer. `setUp` runs there
  // before the page does.
  async openTab({ setUp = () => {}, until = loaded, fragment = "" } = {}) {
    const blank = { url: "about:blank", newWindow: true };
    const { targetId } = await this.send("Target.createTarget", blank);
    const { sessionId } = await this.send("Target.attachToTarget", { targetId, flatten: true });
    await this.send("Page.enable", {}, sessionId);
    await this.send("Page.addScriptToEvaluateOnNewDocument", { source: `(${setUp})()` }, sessionId);
    await this.send("Page.navigate", { url: url + fragment }, sessionId);
    const tab = async (code, ...values) => {
      const expression = `(${code})(...${JSON.stringify(values)})`;
      const params = { expression, returnByValue: true };
      return (await this.send("Runtime.evaluate", params, sessionId))?.result.value;
    };
    await waitFor(tab, until);
    return tab;
  }
}

export function inBrowser(title, steps) {
  test(title, { timeout: 90_000 }, async context => {
    const browser = new Browser();
    browser.start();
    context.after(async () => {
      await browser.kill();
      fs.rmSync(browser.profile, { recursive: true, maxRetries: 10 });
    });
    await steps(browser);
  });
}

export async function waitFor(tab, selector) {
  while (!await tab(wanted => document.querySelector(wanted) !== null, selector)) await sleep(20);
}

export async function click(tab, selector) {
  await waitFor(tab, selector);
  await tab(wanted => document.querySelector(wanted).click(), selector);
}

export function texts(tab, selector) {
  return tab(wanted => [...document.querySelectorAll(wanted)].map(it => it.innerText), selector);
}

export function type(tab, keys, selector = ".app") {
  return tab((keys, wanted) => keys.forEach(key => document.querySelector(wanted)
    .dispatchEvent(new KeyboardEvent("keydown", { key, bubbles: true }))), keys, selector);
}

// A tab spins until its moment, since a timer is less exact than the race that's wanted.
export function press(tab, label, moment = 0) {
  return tab((label, moment) => {
    const button = [...document.querySelectorAll("button")].find(it => it.innerText.trim() === label);
    while (Date.now() < moment);
    button.click();
  }, label, moment);
}

// It's a tab's `setUp`.
export function refuseStorage() {
  for (const name of ["indexedDB", "localStorage"]) {
    Object.defineProperty(window, name, { get() { throw new DOMException("", "SecurityError"); } });
  }
}

// A transaction that's kept open stalls every other tab's reading, until the result is called.
export async function stallStorage(tab) {
  await tab(async () => {
    for (const { name } of await indexedDB.databases()) {
      indexedDB.open(name).onsuccess = ({ target: { result: database } }) => {
        const names = [...database.objectStoreNames];
        const store = database.transaction(names, "readwrite").objectStore(names[0]);
        const stall = () => { if (!window.isReleased) store.get("").onsuccess = stall; };
        stall();
        document.body.classList.add("stalling");
      };
    }
  });
  await waitFor(tab, ".stalling");
  return () => tab(() => window.isReleased = true);
}

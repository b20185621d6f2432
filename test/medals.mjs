#!/usr/bin/env node
// Does to the built page what no page test can: it kills the browser, snips in two tabs at once, and
// refuses or stalls its storage.
import assert from "node:assert/strict";
import { spawn, spawnSync } from "node:child_process";
import { once } from "node:events";
import fs from "node:fs";
import http from "node:http";
import os from "node:os";
import path from "node:path";
import { test } from "node:test";
import { setTimeout as sleep } from "node:timers/promises";

const { CHROME, CHROME_PATH, SITE, SKIP_FILE } = process.env;
const chromium = [CHROME, CHROME_PATH, "chromium", "chromium-browser", "google-chrome"]
  .find(name => name && spawnSync(name, ["--version"]).status === 0);
if (!chromium) {
  fs.writeFileSync(SKIP_FILE, "Chromium wasn't found.");
  process.exit(0);
}

const types = { ".html": "text/html", ".js": "text/javascript", ".css": "text/css" };
const server = http.createServer((request, response) => {
  const file = path.join(SITE, request.url === "/" ? "index.html" : path.normalize(request.url));
  if (!fs.existsSync(file)) return response.writeHead(404).end();
  response.setHeader("content-type", types[path.extname(file)] ?? "image/svg+xml");
  response.end(fs.readFileSync(file));
});
await once(server.listen(0, "127.0.0.1").unref(), "listening");
const url = `http://127.0.0.1:${server.address().port}/`;
const loaded = "nav:not([aria-busy=true])";

// Chromium with a profile of its own, driven by the DevTools protocol over a pipe.
class Browser {
  profile = fs.mkdtempSync(path.join(os.tmpdir(), "snip-"));
  replies = [];

  start() {
    const flags = ["--headless", "--remote-debugging-pipe", `--user-data-dir=${this.profile}`];
    if (process.getuid() === 0) flags.push("--no-sandbox"); // It has none for root.
    const stdio = ["ignore", "ignore", "ignore", "pipe", "pipe"];
    this.process = spawn(chromium, flags, { stdio, detached: true });
    let rest = "";
    this.process.stdio[4].setEncoding("utf8").on("data", text => {
      const messages = (rest + text).split("\0");
      rest = messages.pop();
      for (const reply of messages.map(each => JSON.parse(each))) this.replies[reply.id]?.(reply);
    });
  }

  async kill() {
    process.kill(-this.process.pid, "SIGKILL");
    await once(this.process, "close");
  }

  send(method, params, sessionId) {
    const id = this.replies.length;
    this.process.stdio[3].write(JSON.stringify({ id, method, params, sessionId }) + "\0");
    return new Promise(resolve => this.replies.push(reply => resolve(reply.result)));
  }

  // Gives a function that runs another in the new tab, and returns its answer. `setUp` runs there
  // before the page does.
  async openTab({ setUp = () => {}, until = loaded } = {}) {
    const blank = { url: "about:blank", newWindow: true };
    const { targetId } = await this.send("Target.createTarget", blank);
    const { sessionId } = await this.send("Target.attachToTarget", { targetId, flatten: true });
    await this.send("Page.enable", {}, sessionId);
    await this.send("Page.addScriptToEvaluateOnNewDocument", { source: `(${setUp})()` }, sessionId);
    await this.send("Page.navigate", { url }, sessionId);
    const tab = async (code, ...values) => {
      const expression = `(${code})(...${JSON.stringify(values)})`;
      const params = { expression, returnByValue: true };
      return (await this.send("Runtime.evaluate", params, sessionId))?.result.value;
    };
    await waitFor(tab, until);
    return tab;
  }
}

function inBrowser(title, steps) {
  test(title, { timeout: 90_000 }, async context => {
    const browser = new Browser();
    browser.start();
    context.after(async () => {
      await browser.kill();
      fs.rmSync(browser.profile, { recursive: true, maxRetries: 10 });
    });
    await steps(browser);
  });
}

async function waitFor(tab, selector) {
  while (!await tab(wanted => document.querySelector(wanted) !== null, selector)) await sleep(20);
}

async function click(tab, selector) {
  await waitFor(tab, selector);
  await tab(wanted => document.querySelector(wanted).click(), selector);
}

// The key that aims each move, and the number of folds. H asks for a hint.
const ways = { "Kite gold": ["ArrowRight", 2], "Kite silver": ["h", 2], "House silver": ["h", 3] };

// Opens a tab in which the paper is folded and the cut is aimed.
async function aboutToWin(browser, award, options) {
  const tab = await browser.openTab(options);
  const [key, folds] = ways[award];
  await click(tab, `[aria-label=${award.split(" ")[0]}]`);
  for (let move = 0; move <= folds; move++) {
    await tab(key => document.querySelector(".app")
      .dispatchEvent(new KeyboardEvent("keydown", { key, bubbles: true })), key);
    await (move < folds ? click : waitFor)(tab, "#confirm");
  }
  return tab;
}

// A tab spins until its moment, since a timer is less exact than the race that's wanted.
function snipAt(tab, moment) {
  return tab(moment => {
    while (Date.now() < moment);
    document.querySelector("#confirm").click();
  }, moment);
}

async function shelved(browser) {
  const tab = await browser.openTab();
  return tab(() => [...document.querySelectorAll("nav .medal")].map(medal =>
    `${medal.parentNode.ariaLabel} ${medal.matches(".gold") ? "gold" : "silver"}`));
}

inBrowser("a medal outlasts a browser that's killed a second after the snip", async browser => {
  await snipAt(await aboutToWin(browser, "Kite gold"), Date.now());
  await sleep(1000);
  await browser.kill();
  browser.start();
  assert.deepEqual(await shelved(browser), ["Kite gold"]);
});

for (const [first, second, kept] of [
  ["Kite gold", "House silver", ["Kite gold", "House silver"]],
  ["Kite gold", "Kite silver", ["Kite gold"]],
  ["Kite silver", "Kite gold", ["Kite gold"]],
]) {
  inBrowser(`two tabs win ${first} and ${second} at the same instant`, async browser => {
    const tabs = [await aboutToWin(browser, first), await aboutToWin(browser, second)];
    const moment = Date.now() + 300;
    await Promise.all(tabs.map((tab, index) => snipAt(tab, moment + index)));
    await sleep(1000);
    assert.deepEqual(await shelved(browser), kept);
  });
}

inBrowser("storage that's refused is reported", async browser => {
  const setUp = () => {
    for (const name of ["indexedDB", "localStorage"]) {
      Object.defineProperty(window, name, { get() { throw new DOMException("", "SecurityError"); } });
    }
  };
  const tab = await aboutToWin(browser, "Kite gold", { setUp });
  await snipAt(tab, Date.now());
  await sleep(1000);
  assert.match(await tab(() => document.body.innerText), /couldn't be saved on this device/);
});

inBrowser("medals that come late move the page on, unless the player has begun", async browser => {
  const winner = await aboutToWin(browser, "Kite gold");
  await snipAt(winner, Date.now());
  await sleep(1000);

  // A transaction that's kept open stalls every other tab's reading.
  await winner(async () => {
    for (const { name } of await indexedDB.databases()) {
      indexedDB.open(name).onsuccess = ({ target: { result: database } }) => {
        const names = [...database.objectStoreNames];
        const store = database.transaction(names, "readwrite").objectStore(names[0]);
        const stall = () => { if (!window.isReleased) store.get("").onsuccess = stall; };
        stall();
        document.body.classList.add("stalling");
      };
    }
  });
  await waitFor(winner, ".stalling");
  const until = "nav[aria-busy=true]";
  const tabs = [await browser.openTab({ until }), await aboutToWin(browser, "Kite gold", { until })];
  await winner(() => window.isReleased = true);
  const cards = [];
  for (const tab of tabs) {
    await waitFor(tab, loaded);
    cards.push(await tab(() => [...document.querySelectorAll("h2, #folds")].map(it => it.innerText)));
  }
  assert.deepEqual(cards, [["House", "0 of 4"], ["Kite", "2 of 3"]]);
});

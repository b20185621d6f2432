#!/usr/bin/env node
// Tries kept sheets on the built page: with a browser that's killed, racing tabs, and storage that's
// refused or stalls.
import assert from "node:assert/strict";
import { setTimeout as sleep } from "node:timers/promises";
import {
  click, inBrowser, loaded, press, refuseStorage, stallStorage, texts, waitFor,
} from "./browser.mjs";

const welcome = "Your folds are as you left them.";
const diamond = "#shape=0,-60_40,0_0,60&name=Diamond&end";
const loading = "nav[aria-busy=true]";

const choose = (tab, title) => click(tab, `[aria-label=${title}]`);
const card = tab => texts(tab, "h2, #folds");

// The right arrow aims along the first line that snaps, and H asks for a hint.
async function aim(tab, key = "ArrowRight") {
  await tab(key => document.querySelector(".app")
    .dispatchEvent(new KeyboardEvent("keydown", { key, bubbles: true })), key);
  await waitFor(tab, "#confirm");
}

async function fold(tab, key) {
  await aim(tab, key);
  await press(tab, "Fold here");
}

// What a new tab has for each of the shapes.
async function kept(browser, titles) {
  const tab = await browser.openTab();
  const folds = [];
  for (const title of titles) {
    await choose(tab, title);
    folds.push(...await texts(tab, "#folds"));
  }
  return folds;
}

inBrowser("six folds outlast a browser that's killed a second after the last", async browser => {
  const tab = await browser.openTab();
  await choose(tab, "Fox");
  for (let made = 0; made < 6; made++) await fold(tab, "h");
  await sleep(1000);
  await browser.kill();
  browser.start();
  const later = await browser.openTab();
  assert.deepEqual(await texts(later, ".coach, h2, #folds, #lines"), [welcome, "Fox", "6 of 7", "1"]);
});

inBrowser("two tabs fold a shape each at the same instant", async browser => {
  const tabs = [await browser.openTab(), await browser.openTab()];
  await choose(tabs[1], "House");
  for (const tab of tabs) await aim(tab);
  const moment = Date.now() + 300;
  await Promise.all(tabs.map(tab => press(tab, "Fold here", moment)));
  await sleep(1000);
  assert.deepEqual(await kept(browser, ["Kite", "House"]), ["1 of 3", "1 of 4"]);
});

// Storage is stalled while the tabs make these numbers of folds in the Fox, taking turns.
for (const turns of [[4, 1], [1, 4], [2, 1, 1], [1, 1, 2, 1]]) {
  inBrowser(`slow storage keeps the latest of ${turns} folds in two tabs`, async browser => {
    const tabs = [await browser.openTab(), await browser.openTab()];
    for (const tab of tabs) await choose(tab, "Fox");
    const release = await stallStorage(await browser.openTab());
    for (const [turn, folds] of turns.entries()) {
      for (let made = 0; made < folds; made++) await fold(tabs[turn % 2], "h");
      await sleep(200);
    }
    await release();
    await sleep(1500);
    assert.deepEqual(await kept(browser, ["Fox"]), await texts(tabs[(turns.length - 1) % 2], "#folds"));
  });
}

inBrowser("a page with no locks, as on plain HTTP, still keeps its sheets", async browser => {
  const tab = await browser.openTab({ setUp: () => delete Navigator.prototype.locks });
  await fold(tab);
  await fold(tab);
  await sleep(1000);
  assert.deepEqual(await kept(browser, ["Kite"]), ["2 of 3"]);
});

inBrowser("the browser asks before it leaves a fold that isn't on disk yet", async browser => {
  const asks = () => !window.dispatchEvent(new Event("beforeunload", { cancelable: true }));
  const tab = await browser.openTab();
  await fold(tab);
  await sleep(1000);
  const release = await stallStorage(await browser.openTab());
  assert.equal(await tab(asks), false);
  await fold(tab);
  await sleep(200);
  assert.equal(await tab(asks), true);
  await release();
  await sleep(1000);
  assert.equal(await tab(asks), false);
});

inBrowser("with storage refused, sheets last as long as the tab", async browser => {
  const tab = await browser.openTab({ setUp: refuseStorage, fragment: diamond });
  await press(tab, "Keep");
  await fold(tab);
  await choose(tab, "House");
  await fold(tab);
  await choose(tab, "Kite");
  await sleep(1000);
  await choose(tab, "House");
  assert.deepEqual(await texts(tab, ".coach, h2, #folds"), [welcome, "House", "1 of 4"]);
  await press(tab, "My shapes");
  await waitFor(tab, "dialog");
  await press(tab, "Play");
  assert.deepEqual(await card(tab), ["Diamond", "1 of 3"]);
});

// Leaves a fold in each of the Diamond, the Kite, the Gem and the House, and then stalls storage.
async function foldAndStall(browser) {
  const owner = await browser.openTab({ fragment: diamond });
  await press(owner, "Keep");
  await fold(owner);
  for (const title of ["Kite", "Gem", "House"]) {
    await choose(owner, title);
    await fold(owner);
  }
  await sleep(1000);
  return stallStorage(owner);
}

// Each is what a player does before the sheets have been read, and what's on the mat afterward.
for (const [title, fragment, steps, expected] of [
  ["nothing", "", async () => {}, ["House", "1 of 4"]],
  ["a choice", "", tab => choose(tab, "Gem"), ["Gem", "1 of 4"]],
  ["an aim", "", aim, ["Kite", "1 of 3"]],
  ["Keep", diamond, tab => press(tab, "Keep"), ["Diamond", "1 of 3"]],
]) {
  inBrowser(`sheets that come late are laid out after ${title}`, async browser => {
    const release = await foldAndStall(browser);
    const tab = await browser.openTab({ until: loading, fragment });
    await steps(tab);
    await release();
    await waitFor(tab, loaded);
    await sleep(500);
    assert.deepEqual(await texts(tab, ".coach, h2, #folds"), [welcome, ...expected]);
  });
}

inBrowser("sheets that come late leave a drawing up, and wait behind it", async browser => {
  const release = await foldAndStall(browser);
  const tab = await browser.openTab({ until: loading });
  await press(tab, "Draw your own");
  await release();
  await waitFor(tab, loaded);
  await press(tab, "Back to folding");
  assert.deepEqual(await card(tab), ["Kite", "1 of 3"]);
});

inBrowser("what's changed before the sheets come is kept, and costs no other", async browser => {
  const release = await foldAndStall(browser);
  const tab = await browser.openTab({ until: loading, fragment: diamond });
  await fold(tab);
  await fold(tab);
  await press(tab, "Hint");
  await choose(tab, "Gem");
  await fold(tab);
  await press(tab, "New sheet");
  await choose(tab, "Star");
  await fold(tab);
  await choose(tab, "Crown");
  await choose(tab, "Star");
  assert.deepEqual(await card(tab), ["Star", "1 of 5"]);
  await release();
  await waitFor(tab, loaded);
  await sleep(1000);
  assert.deepEqual(await card(await browser.openTab()), ["Star", "1 of 5"]);
  assert.deepEqual(await kept(browser, ["Kite", "House", "Gem"]), ["1 of 3", "1 of 4", "0 of 4"]);
  const linked = await browser.openTab({ fragment: diamond });
  assert.deepEqual(await card(linked), ["Diamond", "2 of 3"]);
  assert.equal((await texts(linked, ".helped")).length, 1);
});

// Keeps this many folds in one shape, and opens a tab that can't read them until it's released.
async function keepAndStall(browser, title, folds) {
  const owner = await browser.openTab();
  await choose(owner, title);
  for (let made = 0; made < folds; made++) await fold(owner, title === "Fox" ? "h" : "ArrowRight");
  await sleep(1000);
  const release = await stallStorage(owner);
  const tab = await browser.openTab({ until: loading });
  return [tab, async () => {
    await release();
    await waitFor(tab, loaded);
    await sleep(1000);
  }, owner];
}

async function snip(tab) {
  await press(tab, "Snip");
  await aim(tab);
  await press(tab, "Snip here");
  await click(tab, ".skip");
}

inBrowser("kept folds that come late take the place of new ones", async browser => {
  const [tab, release] = await keepAndStall(browser, "Fox", 5);
  for (const title of ["Star", "Fox"]) {
    await choose(tab, title);
    await fold(tab);
  }
  await release();
  assert.deepEqual(await texts(tab, ".coach, h2, #folds"), [welcome, "Fox", "5 of 7"]);
  assert.deepEqual(await kept(browser, ["Fox", "Star"]), ["5 of 7", "1 of 5"]);
});

inBrowser("kept folds that come after a snip leave the verdict up, and wait", async browser => {
  const [tab, release] = await keepAndStall(browser, "Kite", 1);
  await fold(tab);
  await fold(tab);
  await snip(tab);
  await release();
  assert.deepEqual(await texts(tab, ".coach, .award"), ["One straight snip, and it's free!", "Gold"]);
  const later = await browser.openTab();
  assert.deepEqual(await card(later), ["Kite", "1 of 3"]);
  assert.equal((await texts(later, "[aria-label=Kite] .gold")).length, 1);
});

inBrowser("a sheet that there's no room for costs no medal and no shape", async browser => {
  const setUp = () => {
    const put = IDBObjectStore.prototype.put;
    IDBObjectStore.prototype.put = function (...values) {
      const request = put.apply(this, values);
      if (JSON.stringify(values).includes("-sheets/")) request.onsuccess = () => this.transaction.abort();
      return request;
    };
  };
  const tab = await browser.openTab({ setUp });
  await choose(tab, "House");
  await fold(tab);
  await tab(fragment => location.hash = fragment, diamond);
  await waitFor(tab, "#best");
  await fold(tab);
  await press(tab, "Keep");
  await sleep(500);
  await choose(tab, "Kite");
  await fold(tab);
  await fold(tab);
  await aim(tab);
  await sleep(500);
  await press(tab, "Snip here");
  await sleep(1000);
  const later = await browser.openTab();
  await press(later, "My shapes");
  await waitFor(later, "dialog");
  assert.deepEqual(
    await texts(later, "aside h2, #folds, #total, dialog h3"),
    ["House", "0 of 4", "1 of 12 shapes cut out", "Diamond"],
  );
});

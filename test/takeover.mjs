#!/usr/bin/env node
// Folds on the built page before the kept sheets have been read, and sees which folds are left.
import assert from "node:assert/strict";
import { setTimeout as sleep } from "node:timers/promises";
import { click, inBrowser, loaded, press, stallStorage, texts, waitFor } from "./browser.mjs";
import { aim, card, choose, diamond, fold, kept, welcome } from "./player.mjs";

const loading = "nav[aria-busy=true]";

// Keeps this many folds in one shape, and opens a tab that can't read them until it's released.
async function keepAndStall(browser, title, folds) {
  const owner = await browser.openTab();
  await choose(owner, title);
  for (let made = 0; made < folds; made++) await fold(owner, title === "Fox" ? "h" : "ArrowRight");
  await sleep(1000);
  const release = await stallStorage(owner);
  const tab = await browser.openTab({ until: loading });
  return [tab, async () => {
    await release();
    await waitFor(tab, loaded);
    await sleep(1000);
  }, owner];
}

async function snip(tab) {
  await press(tab, "Snip");
  await aim(tab);
  await press(tab, "Snip here");
  await click(tab, ".skip");
}

inBrowser("kept folds that come late take the place of new ones", async browser => {
  const [tab, release] = await keepAndStall(browser, "Fox", 5);
  for (const title of ["Star", "Fox"]) {
    await choose(tab, title);
    await fold(tab);
  }
  await release();
  assert.deepEqual(await texts(tab, ".coach, h2, #folds"), [welcome, "Fox", "5 of 7"]);
  assert.deepEqual(await kept(browser, ["Fox", "Star"]), ["5 of 7", "1 of 5"]);
});

inBrowser("kept folds that come after a snip leave the verdict up, and wait", async browser => {
  const [tab, release] = await keepAndStall(browser, "Kite", 1);
  await fold(tab);
  await fold(tab);
  await snip(tab);
  await release();
  assert.deepEqual(await texts(tab, ".coach, .award"), ["One straight snip, and it's free!", "Gold"]);
  const later = await browser.openTab();
  assert.deepEqual(await card(later), ["Kite", "1 of 3"]);
  assert.equal((await texts(later, "[aria-label=Kite] .gold")).length, 1);
});

for (const [label, shown] of [["New sheet", "0 of 7"], ["Refold and try again", "1 of 7"]]) {
  inBrowser(`${label} leaves the kept folds that are waiting behind a verdict`, async browser => {
    const [tab, release] = await keepAndStall(browser, "Fox", 5);
    await choose(tab, "Fox");
    await fold(tab);
    await snip(tab);
    await release();
    await press(tab, label);
    await sleep(500);
    assert.deepEqual(await card(tab), ["Fox", shown]);
    assert.deepEqual(await kept(browser, ["Fox"]), ["5 of 7"]);
  });
}

inBrowser("early folds stay on the mat, but don't replace another tab's since", async browser => {
  const [tab, release, owner] = await keepAndStall(browser, "Fox", 1);
  for (const [each, folds] of [[tab, 1], [owner, 3]]) {
    await choose(each, "Star");
    for (let made = 0; made < folds; made++) await fold(each, "h");
  }
  await release();
  assert.deepEqual(await card(tab), ["Star", "1 of 5"]);
  assert.deepEqual(await kept(browser, ["Star"]), ["3 of 5"]);
});

inBrowser("a drawn shape that had nothing kept gets its early folds back", async browser => {
  const owner = await browser.openTab({ fragment: diamond });
  await press(owner, "Keep");
  await sleep(1000);
  const release = await stallStorage(owner);
  const tab = await browser.openTab({ until: loading, fragment: diamond });
  await fold(tab);
  await choose(tab, "Kite");
  await tab(fragment => location.hash = fragment, diamond);
  await waitFor(tab, "#best");
  await release();
  await waitFor(tab, loaded);
  await sleep(500);
  assert.deepEqual(await card(tab), ["Diamond", "1 of 3"]);
});

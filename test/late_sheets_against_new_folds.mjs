#!/usr/bin/env node
// Folds on the built page before the kept sheets have been read, and sees which folds are left.
import assert from "node:assert/strict";
import { setTimeout as sleep } from "node:timers/promises";
import { click, inBrowser, press, texts } from "./browser.mjs";
import { aim, card, choose, diamond, fold, keepAndStall, kept, welcome } from "./player.mjs";

async function snip(tab) {
  await press(tab, "Snip");
  await aim(tab);
  await press(tab, "Snip here");
  await click(tab, ".skip");
}

inBrowser("kept folds that come late take the place of new ones", async browser => {
  const { tab, release } = await keepAndStall(browser, { Fox: 5 });
  for (const title of ["Star", "Fox"]) {
    await choose(tab, title);
    await fold(tab);
  }
  await release();
  assert.deepEqual(await texts(tab, ".coach, h2, #folds"), [welcome, "Fox", "5 of 7"]);
  assert.deepEqual(await kept(browser, ["Fox", "Star"]), ["5 of 7", "1 of 5"]);
});

inBrowser("kept folds that come after a snip leave the verdict up, and wait", async browser => {
  const { tab, release } = await keepAndStall(browser, { Kite: 1 });
  await fold(tab, { times: 2 });
  await snip(tab);
  await release();
  assert.deepEqual(await texts(tab, ".coach, .award"), ["One straight snip, and it's free!", "Gold"]);
  const later = await browser.openTab();
  assert.deepEqual(await card(later), ["Kite", "1 of 3"]);
  assert.equal((await texts(later, "[aria-label=Kite] .gold")).length, 1);
});

for (const [label, made] of [["New sheet", 0], ["Refold and try again", 1]]) {
  inBrowser(`${label} leaves kept folds waiting behind a verdict, until the next fold`, async browser => {
    const { tab, release } = await keepAndStall(browser, { Fox: 5 });
    await choose(tab, "Fox");
    await fold(tab);
    await snip(tab);
    await release();
    await press(tab, label);
    await sleep(500);
    assert.deepEqual(await card(tab), ["Fox", `${made} of 7`]);
    assert.deepEqual(await kept(browser, ["Fox"]), ["5 of 7"]);
    await fold(tab);
    await sleep(500);
    assert.deepEqual(await kept(browser, ["Fox"]), [`${made + 1} of 7`]);
  });
}

inBrowser("early folds stay on the mat, but don't replace another tab's since", async browser => {
  const { tab, release, owner } = await keepAndStall(browser, { Fox: 1 });
  for (const [each, times] of [[tab, 1], [owner, 3]]) {
    await choose(each, "Star");
    await fold(each, { times, key: "h" });
  }
  await release();
  assert.deepEqual(await card(tab), ["Star", "1 of 5"]);
  assert.deepEqual(await kept(browser, ["Star"]), ["3 of 5"]);
});

inBrowser("a drawn shape that had nothing kept gets its early folds back", async browser => {
  const { tab, release } = await keepAndStall(browser, { Diamond: 0 }, diamond);
  await fold(tab);
  await choose(tab, "Kite");
  await choose(tab, "Diamond");
  await release();
  assert.deepEqual(await card(tab), ["Diamond", "1 of 3"]);
});

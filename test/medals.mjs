#!/usr/bin/env node
// Does to the built page what no page test can: it kills the browser, snips in two tabs at once, and
// refuses or stalls its storage.
import assert from "node:assert/strict";
import { setTimeout as sleep } from "node:timers/promises";
import {
  inBrowser, loaded, loading, press, refuseStorage, stallStorage, waitFor,
} from "./browser.mjs";
import { aim, card, choose, fold } from "./player.mjs";

// The key that aims each move, and the number of folds. H asks for a hint.
const ways = { "Kite gold": ["ArrowRight", 2], "Kite silver": ["h", 2], "House silver": ["h", 3] };

// Opens a tab in which the paper is folded and the cut is aimed.
async function aboutToWin(browser, award, options) {
  const tab = await browser.openTab(options);
  const [key, times] = ways[award];
  await choose(tab, award.split(" ")[0]);
  await press(tab, "New sheet"); // Another tab's folds may have come back.
  await fold(tab, { times, key });
  await aim(tab, key);
  return tab;
}

async function shelved(browser) {
  const tab = await browser.openTab();
  return tab(() => [...document.querySelectorAll("nav .medal")].map(medal =>
    `${medal.parentNode.ariaLabel} ${medal.matches(".gold") ? "gold" : "silver"}`));
}

inBrowser("a medal outlasts a browser that's killed a second after the snip", async browser => {
  await press(await aboutToWin(browser, "Kite gold"), "Snip here");
  await sleep(1000);
  await browser.kill();
  browser.start();
  assert.deepEqual(await shelved(browser), ["Kite gold"]);
});

for (const [first, second, kept] of [
  ["Kite gold", "House silver", ["Kite gold", "House silver"]],
  ["Kite gold", "Kite silver", ["Kite gold"]],
  ["Kite silver", "Kite gold", ["Kite gold"]],
]) {
  inBrowser(`two tabs win ${first} and ${second} at the same instant`, async browser => {
    const tabs = [await aboutToWin(browser, first), await aboutToWin(browser, second)];
    const moment = Date.now() + 300;
    await Promise.all(tabs.map((tab, index) => press(tab, "Snip here", moment + index)));
    await sleep(1000);
    assert.deepEqual(await shelved(browser), kept);
  });
}

inBrowser("storage that's refused is reported", async browser => {
  const tab = await aboutToWin(browser, "Kite gold", { setUp: refuseStorage });
  await press(tab, "Snip here");
  await sleep(1000);
  assert.match(await tab(() => document.body.innerText), /couldn't be saved on this device/);
});

inBrowser("medals that come late move the page on, unless the player has begun", async browser => {
  const winner = await aboutToWin(browser, "Kite gold");
  await press(winner, "Snip here");
  await sleep(1000);

  const release = await stallStorage(winner);
  const early = { until: loading };
  const tabs = [await browser.openTab(early), await aboutToWin(browser, "Kite gold", early)];
  await release();
  const cards = [];
  for (const tab of tabs) {
    await waitFor(tab, loaded);
    cards.push(await card(tab));
  }
  assert.deepEqual(cards, [["House", "0 of 4"], ["Kite", "2 of 3"]]);
});

#!/usr/bin/env node
// Changes kept sheets in two tabs of the built page, at the same instant or while storage stalls.
import assert from "node:assert/strict";
import { setTimeout as sleep } from "node:timers/promises";
import { inBrowser, press, stallStorage, texts } from "./browser.mjs";
import { aim, choose, fold, kept } from "./player.mjs";

inBrowser("two tabs fold a shape each at the same instant", async browser => {
  const tabs = [await browser.openTab(), await browser.openTab()];
  await choose(tabs[1], "House");
  for (const tab of tabs) await aim(tab);
  const moment = Date.now() + 300;
  await Promise.all(tabs.map(tab => press(tab, "Fold here", moment)));
  await sleep(1000);
  assert.deepEqual(await kept(browser, ["Kite", "House"]), ["1 of 3", "1 of 4"]);
});

// Storage is stalled while the tabs make these numbers of folds in the Fox, taking turns.
for (const turns of [[4, 1], [1, 4], [2, 1, 1], [1, 1, 2, 1]]) {
  inBrowser(`slow storage keeps the latest of ${turns} folds in two tabs`, async browser => {
    const tabs = [await browser.openTab(), await browser.openTab()];
    for (const tab of tabs) await choose(tab, "Fox");
    const release = await stallStorage(await browser.openTab());
    for (const [turn, times] of turns.entries()) {
      await fold(tabs[turn % 2], { times, key: "h" });
      await sleep(200);
    }
    await release();
    await sleep(1500);
    assert.deepEqual(await kept(browser, ["Fox"]), await texts(tabs[(turns.length - 1) % 2], "#folds"));
  });
}

for (const [others, expected] of [[0, ["2 of 7", 1]], [3, ["4 of 7", 0]]]) {
  inBrowser(`help on slow storage marks only its own folds, after ${others} elsewhere`, async browser => {
    const tabs = [await browser.openTab(), await browser.openTab()];
    await choose(tabs[0], "Fox");
    await fold(tabs[0]);
    await sleep(500);
    await choose(tabs[1], "Fox");
    const release = await stallStorage(await browser.openTab());
    await fold(tabs[0]);
    await fold(tabs[1], { times: others });
    await sleep(200);
    await press(tabs[0], "Show me");
    await release();
    await sleep(1500);
    const later = await browser.openTab();
    assert.deepEqual([...await texts(later, "#folds"), (await texts(later, ".helped")).length], expected);
  });
}

#!/usr/bin/env node
// Tries kept sheets on the built page: with a browser that's killed, and storage that's refused,
// full or stalled.
import assert from "node:assert/strict";
import { setTimeout as sleep } from "node:timers/promises";
import {
  click, inBrowser, press, refuseStorage, stallStorage, texts, waitFor,
} from "./browser.mjs";
import { aim, card, choose, diamond, fold, kept, welcome } from "./player.mjs";

inBrowser("six folds outlast a browser that's killed a second after the last", async browser => {
  const tab = await browser.openTab();
  await choose(tab, "Fox");
  await fold(tab, { times: 6, key: "h" });
  await sleep(1000);
  await browser.kill();
  browser.start();
  const later = await browser.openTab();
  assert.deepEqual(await texts(later, ".coach, h2, #folds, #lines"), [welcome, "Fox", "6 of 7", "1"]);
});

inBrowser("a page with no locks, as on plain HTTP, still keeps its sheets", async browser => {
  const tab = await browser.openTab({ setUp: () => delete Navigator.prototype.locks });
  await fold(tab, { times: 2 });
  await sleep(1000);
  assert.deepEqual(await kept(browser, ["Kite"]), ["2 of 3"]);
});

inBrowser("the browser asks before it leaves a fold that isn't on disk yet", async browser => {
  const asks = () => !window.dispatchEvent(new Event("beforeunload", { cancelable: true }));
  const tab = await browser.openTab();
  await fold(tab);
  await sleep(1000);
  const release = await stallStorage(await browser.openTab());
  assert.equal(await tab(asks), false);
  await fold(tab);
  await sleep(200);
  assert.equal(await tab(asks), true);
  await release();
  await sleep(1000);
  assert.equal(await tab(asks), false);
});

inBrowser("with storage refused, sheets last as long as the tab", async browser => {
  const tab = await browser.openTab({ setUp: refuseStorage, fragment: diamond });
  await press(tab, "Keep");
  await fold(tab);
  await choose(tab, "House");
  await fold(tab);
  await choose(tab, "Kite");
  await sleep(1000);
  await choose(tab, "House");
  assert.deepEqual(await texts(tab, ".coach, h2, #folds"), [welcome, "House", "1 of 4"]);
  await press(tab, "My shapes");
  await waitFor(tab, "dialog");
  await press(tab, "Play");
  assert.deepEqual(await card(tab), ["Diamond", "1 of 3"]);

  // Deleting a shape still drops its sheet.
  await choose(tab, "Kite");
  await press(tab, "My shapes");
  await waitFor(tab, "dialog");
  await press(tab, "Delete");
  await click(tab, "dialog.confirm button:last-child");
  await sleep(200);
  await press(tab, "Close");
  await choose(tab, "Diamond");
  await press(tab, "Keep");
  await choose(tab, "Kite");
  await choose(tab, "Diamond");
  assert.deepEqual(await card(tab), ["Diamond", "0 of 3"]);
});

inBrowser("a sheet that there's no room for costs no medal and no shape", async browser => {
  const setUp = () => {
    const put = IDBObjectStore.prototype.put;
    IDBObjectStore.prototype.put = function (...values) {
      const request = put.apply(this, values);
      if (JSON.stringify(values).includes("-sheets/")) request.onsuccess = () => this.transaction.abort();
      return request;
    };
  };
  const tab = await browser.openTab({ setUp });
  await choose(tab, "House");
  await fold(tab);
  await choose(tab, "Diamond");
  await fold(tab);
  await press(tab, "Keep");
  await sleep(500);
  await choose(tab, "Kite");
  await fold(tab, { times: 2 });
  await aim(tab);
  await sleep(500);
  await press(tab, "Snip here");
  await sleep(1000);
  const later = await browser.openTab();
  await press(later, "My shapes");
  await waitFor(later, "dialog");
  assert.deepEqual(
    await texts(later, "aside h2, #folds, #total, dialog h3"),
    ["House", "0 of 4", "1 of 12 shapes cut out", "Diamond"],
  );
});

#!/usr/bin/env node
// Plays at random on the built page while its storage is stalled or can't be opened.
import assert from "node:assert/strict";
import { setTimeout as sleep } from "node:timers/promises";
import {
  inBrowser, loaded, loading, press, stallStorage, texts, type, waitFor,
} from "./browser.mjs";
import { choose, diamond, fold } from "./player.mjs";

const withFolds = ["Kite", "Gem", "Diamond"];
const without = ["Star", "Crown"];

// The folds, any help, and where the creases are.
function sheetOn(tab) {
  return tab(() => [
    document.querySelector("#folds").innerText,
    document.querySelector("#goal").innerText,
    document.querySelector("aside .creases").getAttribute("d"),
  ]);
}

async function sheetsIn(tab, titles) {
  const sheets = {};
  for (const title of titles) {
    await choose(tab, title);
    sheets[title] = await sheetOn(tab);
  }
  return sheets;
}

// Each move is some keys and buttons. A button that isn't there is passed over.
const moves = [
  ["f", "ArrowRight", "Fold here"], ["f", "ArrowLeft", "Fold here"], ["Hint", "Fold here"],
  ["Undo"], ["Redo"], ["New sheet"], ["Show me", "Skip"], ["Keep"],
  ["s", "ArrowRight", "Snip here", "Skip"], ["Refold and try again"],
];

async function play(tab, move) {
  for (const step of move) {
    const labels = (await texts(tab, "button")).map(label => label.trim());
    await (labels.includes(step) ? press(tab, step) : type(tab, [step]));
  }
}

// It's a tab's `setUp`.
function failToOpen() {
  const open = IDBFactory.prototype.open;
  IDBFactory.prototype.open = function (...values) {
    if (!window.isMended) throw new DOMException("", "UnknownError");
    return open.apply(this, values);
  };
}

// Each gives a tab that can't read storage, and a function that mends that.
const troubles = {
  async "is stalled"(browser, owner) {
    const release = await stallStorage(owner);
    return [await browser.openTab({ until: loading }), release];
  },
  async "can't be opened"(browser) {
    const tab = await browser.openTab({ setUp: failToOpen });
    return [tab, async () => {
      // The page can't tell that it's mended, so this fold is an early one too.
      await choose(tab, "Kite");
      await choose(tab, "Gem");
      await play(tab, ["New sheet"]);
      await sleep(200);
      await tab(() => window.isMended = true);
      await fold(tab, { key: "ArrowLeft" });
    }];
  },
};

for (const [trouble, begin] of Object.entries(troubles)) {
  for (const seed of [1, 2, 3]) {
    inBrowser(`no kept sheet is replaced while storage ${trouble}, in game ${seed}`, async browser => {
      let state = seed;
      const pick = list => list[(state = state * 48271 % 2147483647) % list.length];
      const owner = await browser.openTab({ fragment: diamond });
      await press(owner, "Keep");
      for (const title of withFolds) {
        await choose(owner, title);
        await fold(owner, { times: 2 });
      }
      await sleep(500);
      const expected = await sheetsIn(owner, [...withFolds, ...without]);
      const flat = { ...expected };

      const [tab, mend] = await begin(browser, owner);
      for (let turn = 0; turn < 12; turn++) {
        const title = pick([...withFolds, ...without]);
        await choose(tab, title);
        await play(tab, moves[0]);
        for (let count = 0; count < 3; count++) await play(tab, pick(moves));
        if (withFolds.includes(title)) continue;
        const sheet = await sheetOn(tab);
        const isOver = sheet[0].startsWith("0") || (await texts(tab, "#target")).length > 0;
        expected[title] = isOver ? flat[title] : sheet;
      }
      await mend();
      await waitFor(tab, loaded);
      await sleep(1000);
      assert.deepEqual(await sheetsIn(await browser.openTab(), Object.keys(expected)), expected);
    });
  }
}

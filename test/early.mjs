#!/usr/bin/env node
// Plays at random on the built page while its storage is stalled or can't be opened.
import assert from "node:assert/strict";
import { setTimeout as sleep } from "node:timers/promises";
import { inBrowser, loaded, press, stallStorage, texts, waitFor } from "./browser.mjs";
import { choose, diamond, fold } from "./player.mjs";

const withFolds = ["Kite", "Gem", "Diamond"];
const without = ["Star", "Crown"];

async function turnTo(tab, title) {
  if (title !== "Diamond") return choose(tab, title);
  await tab(fragment => location.hash = fragment, diamond);
  await waitFor(tab, "#best");
}

// The folds, any help, and where the creases are.
function sheetOn(tab) {
  return tab(() => [
    document.querySelector("#folds").innerText,
    document.querySelector("#goal").innerText,
    document.querySelector("aside .creases").getAttribute("d"),
  ]);
}

async function sheetsIn(tab, titles) {
  const sheets = {};
  for (const title of titles) {
    await turnTo(tab, title);
    sheets[title] = await sheetOn(tab);
  }
  return sheets;
}

// Each move is some keys and buttons. A button that isn't there is passed over.
const moves = [
  ["f", "ArrowRight", "Fold here"], ["f", "ArrowLeft", "Fold here"], ["Hint", "Fold here"],
  ["Undo"], ["Redo"], ["New sheet"], ["Show me", "Skip"], ["Keep"],
  ["s", "ArrowRight", "Snip here", "Skip"], ["Refold and try again"],
];

async function play(tab, move) {
  for (const step of move) {
    await tab(step => {
      const button = [...document.querySelectorAll("button")].find(it => it.innerText.trim() === step);
      if (button) return button.click();
      document.querySelector(".app")
        .dispatchEvent(new KeyboardEvent("keydown", { key: step, bubbles: true }));
    }, step);
  }
}

// It's a tab's `setUp`.
function failToOpen() {
  const open = IDBFactory.prototype.open;
  IDBFactory.prototype.open = function (...values) {
    if (!window.isMended) throw new DOMException("", "UnknownError");
    return open.apply(this, values);
  };
}

// Each gives a tab that can't read storage, and a function that mends that.
const troubles = {
  async "is stalled"(browser, owner) {
    const release = await stallStorage(owner);
    return [await browser.openTab({ until: "nav[aria-busy=true]" }), release];
  },
  async "can't be opened"(browser) {
    const tab = await browser.openTab({ setUp: failToOpen });
    return [tab, async () => {
      // The page can't tell that it's mended, so this fold is an early one too.
      await choose(tab, "Kite");
      await choose(tab, "Gem");
      await play(tab, ["New sheet"]);
      await sleep(200);
      await tab(() => window.isMended = true);
      await fold(tab, "ArrowLeft");
    }];
  },
};

for (const [trouble, begin] of Object.entries(troubles)) {
  for (const seed of [1, 2, 3]) {
    inBrowser(`no kept sheet is replaced while storage ${trouble}, in game ${seed}`, async browser => {
      let state = seed;
      const pick = list => list[(state = state * 48271 % 2147483647) % list.length];
      const owner = await browser.openTab({ fragment: diamond });
      await press(owner, "Keep");
      for (const title of withFolds) {
        await turnTo(owner, title);
        await fold(owner);
        await fold(owner);
      }
      await sleep(500);
      const expected = await sheetsIn(owner, [...withFolds, ...without]);
      const flat = { ...expected };

      const [tab, mend] = await begin(browser, owner);
      for (let turn = 0; turn < 12; turn++) {
        const title = pick([...withFolds, ...without]);
        await turnTo(tab, title);
        await play(tab, moves[0]);
        for (let count = 0; count < 3; count++) await play(tab, pick(moves));
        if (withFolds.includes(title)) continue;
        const sheet = await sheetOn(tab);
        const isOver = sheet[0].startsWith("0") || (await texts(tab, "#target")).length > 0;
        expected[title] = isOver ? flat[title] : sheet;
      }
      await mend();
      await waitFor(tab, loaded);
      await sleep(1000);
      assert.deepEqual(await sheetsIn(await browser.openTab(), Object.keys(expected)), expected);
    });
  }
}

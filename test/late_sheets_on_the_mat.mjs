#!/usr/bin/env node
// Stalls the built page's storage, and sees what's on the mat when the kept sheets come at last.
import assert from "node:assert/strict";
import { inBrowser, press, texts } from "./browser.mjs";
import { aim, card, choose, diamond, fold, keepAndStall, kept, welcome } from "./player.mjs";

const oneFoldEach = { Diamond: 1, Kite: 1, Gem: 1, House: 1 };

// Each is what a player does before the sheets have been read, and what's on the mat afterward.
for (const [title, fragment, steps, expected] of [
  ["nothing", "", async () => {}, ["House", "1 of 4"]],
  ["a choice", "", tab => choose(tab, "Gem"), ["Gem", "1 of 4"]],
  ["an aim", "", aim, ["Kite", "1 of 3"]],
  ["a fold that's the same", "", fold, ["Kite", "1 of 3"]],
  ["a hint", "", tab => press(tab, "Hint"), ["Kite", "1 of 3"]],
  ["a look at another shape", "", async tab => {
    for (const title of ["Gem", "Kite"]) await choose(tab, title);
  }, ["Kite", "1 of 3"]],
  ["Keep", diamond, tab => press(tab, "Keep"), ["Diamond", "1 of 3"]],
]) {
  inBrowser(`sheets that come late are laid out after ${title}`, async browser => {
    const { tab, release } = await keepAndStall(browser, oneFoldEach, fragment);
    await steps(tab);
    await release();
    assert.deepEqual(await texts(tab, ".coach, h2, #folds"), [welcome, ...expected]);
  });
}

inBrowser("sheets that come late leave a drawing up, and wait behind it", async browser => {
  const { tab, release } = await keepAndStall(browser, oneFoldEach);
  await press(tab, "Draw your own");
  await release();
  await press(tab, "Back to folding");
  assert.deepEqual(await card(tab), ["Kite", "1 of 3"]);
});

inBrowser("what's changed before the sheets come is kept only if nothing else was", async browser => {
  const { tab, release } = await keepAndStall(browser, oneFoldEach, diamond);
  await fold(tab, { times: 2 });
  await press(tab, "Hint");
  await choose(tab, "Gem");
  await fold(tab);
  await press(tab, "New sheet");
  await choose(tab, "Star");
  await fold(tab);
  await choose(tab, "Crown");
  await choose(tab, "Star");
  assert.deepEqual(await card(tab), ["Star", "1 of 5"]);
  await release();
  assert.deepEqual(await card(await browser.openTab()), ["Star", "1 of 5"]);
  assert.deepEqual(await kept(browser, ["Kite", "House", "Gem"]), ["1 of 3", "1 of 4", "1 of 4"]);
  const linked = await browser.openTab({ fragment: diamond });
  assert.deepEqual(await card(linked), ["Diamond", "1 of 3"]);
  assert.equal((await texts(linked, ".helped")).length, 0);
});

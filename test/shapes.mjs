#!/usr/bin/env node
// Tries drawn shapes on the built page: with a browser that's killed, racing tabs, storage that
// stalls, a clipboard that refuses, and real workers on the slowest drawing that's known.
import assert from "node:assert/strict";
import { setTimeout as sleep } from "node:timers/promises";
import {
  inBrowser, loaded, loading, outage, press, stallStorage, texts, type, waitFor,
} from "./browser.mjs";

const diamond = [[0, -60], [40, 0], [0, 60]];
const oblong = [[40, -60], [40, 60]];
const bell = [[15, -65], [35, -35], [40, 20], [65, 55]];
const arrow = [[0, -70], [50, -10], [20, -10], [20, 70]];
const nearArrow = arrow.with(2, [10, -5]);

// Some minutes of climbing toward slower searches, from random drawings, ended here.
const slowest = [[15, -90], [45, -70], [75, 0], [50, -35], [15, -25], [65, -5], [40, 30], [10, 45]];

const linkTo = (corners, name) => `#shape=${corners.join("_")}&name=${name}&end`;

async function waitForWords(tab, start) {
  while (!(await texts(tab, ".coach"))[0].startsWith(start)) await sleep(10);
}

async function draw(tab, corners) {
  await press(tab, "Draw your own");
  await waitFor(tab, "#easel");
  const steps = (by, back, on) => Array(Math.abs(by) / 5).fill(by < 0 ? back : on);
  for (const [index, [x, y]] of corners.entries()) {
    const [lastX, lastY] = corners[index - 1] ?? [0, 0];
    const across = steps(x - lastX, "ArrowLeft", "ArrowRight");
    await type(tab, [...across, ...steps(y - lastY, "ArrowUp", "ArrowDown"), "Enter"], "#easel");
  }
}

async function listed(browser) {
  const tab = await browser.openTab();
  await press(tab, "My shapes");
  await waitFor(tab, "dialog");
  return texts(tab, "dialog h3");
}

inBrowser("a shape outlasts a browser that's killed a second after it's saved", async browser => {
  const tab = await browser.openTab();
  await draw(tab, diamond);
  await waitForWords(tab, "This can be cut in 2 folds.");
  await press(tab, "Save");
  await sleep(1000);
  await browser.kill();
  browser.start();
  assert.deepEqual(await listed(browser), ["My shape"]);
});

inBrowser("two tabs keep a shape each at the same instant", async browser => {
  const tabs = [
    await browser.openTab({ fragment: linkTo(diamond, "Diamond") }),
    await browser.openTab({ fragment: linkTo(oblong, "Oblong") }),
  ];
  const moment = Date.now() + 300;
  await Promise.all(tabs.map(tab => press(tab, "Keep", moment)));
  await sleep(1000);
  assert.deepEqual((await listed(browser)).sort(), ["Diamond", "Oblong"]);
});

inBrowser("a list that comes late keeps its names, and leaves a link or a drawing up", async browser => {
  const owner = await browser.openTab({ fragment: linkTo(diamond, "Mine") });
  await press(owner, "Keep");
  await sleep(1000);
  const release = await stallStorage(owner);
  const linked = await browser.openTab({ until: loading, fragment: linkTo(diamond, "Theirs") });
  const refused = await browser.openTab({ until: loading, fragment: "#shape=" });
  const drawing = await browser.openTab({ until: loading });
  await press(linked, "Keep");
  await press(drawing, "Draw your own");
  await release();
  for (const tab of [linked, refused, drawing]) await waitFor(tab, loaded);
  await sleep(1000);
  assert.deepEqual(await texts(linked, "h2"), ["Mine"]);
  assert.deepEqual(await texts(refused, ".coach"), ["This link doesn't hold a shape that can be cut."]);
  assert.deepEqual(await texts(drawing, "h2"), ["Draw your own"]);
  assert.deepEqual(await listed(browser), ["Mine"]);
});

inBrowser("a link that can't be copied is shown", async browser => {
  const setUp = () => {
    navigator.clipboard.writeText = navigator.clipboard.write = () => Promise.reject(new Error());
    document.execCommand = () => false;
  };
  const tab = await browser.openTab({ setUp, fragment: linkTo(diamond, "Diamond") });
  await press(tab, "Copy link");
  await waitFor(tab, "code");
  assert.deepEqual(await texts(tab, "code"), [await tab(() => location.href)]);
});

inBrowser("the slowest drawing is checked within a second", async browser => {
  // The best of three leaves out a moment when the machine was busy.
  const times = [];
  while (times.length < 3) {
    const tab = await browser.openTab();
    await draw(tab, slowest);
    const began = Date.now();
    await waitForWords(tab, "I found no way");
    times.push(Date.now() - began);
  }
  assert.ok(Math.min(...times) < 1000, `It took ${times} ms.`);
});

inBrowser("the page answers while it looks for a near one, and an edit stops that", async browser => {
  const tab = await browser.openTab();
  await draw(tab, slowest);
  await waitForWords(tab, "I found no way");
  await press(tab, "Find a near one");
  await sleep(300);
  assert.deepEqual(await texts(tab, ".coach"), ["Looking for a near one…"]);
  await type(tab, ["n", "Delete"], "#easel");
  await waitForWords(tab, "I found no way");
  assert.equal((await texts(tab, ".corner")).length, 7);
});

// A drawing is searched as Wasm, and a link as JavaScript.
inBrowser("a link has the par and the limit that its drawing was given", async browser => {
  for (const [corners, par] of [[diamond, 2], [oblong, 3], [nearArrow, 5], [bell, 7]]) {
    const tab = await browser.openTab();
    await draw(tab, corners);
    await waitForWords(tab, "This can be cut");
    assert.deepEqual(await texts(tab, "#limit"), [`Par is ${par} folds, with a limit of ${par + 1}.`]);
    const friend = await browser.openTab({ fragment: linkTo(corners, "Theirs") });
    const card = [`0 of ${par + 1}`, `For gold, use ${par} folds and no help.`];
    assert.deepEqual(await texts(friend, "#folds, #goal"), card);
  }
});

for (const file of [/worker/, /wasm$/]) {
  inBrowser(`a drawing is still checked if ${file} can't be loaded`, async browser => {
    outage.of = file;
    const tab = await browser.openTab();
    await draw(tab, arrow);
    await waitForWords(tab, "I found no way");
    await press(tab, "Find a near one");
    await waitForWords(tab, "The search couldn't be loaded.");
    outage.of = null;
    await press(tab, "Find a near one");
    await waitForWords(tab, "This can be cut in 5 folds.");
  });
}

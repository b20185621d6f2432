// A player's hands and eyes, for the scripts beside this file.
import { setTimeout as sleep } from "node:timers/promises";
import { click, loaded, loading, press, stallStorage, texts, type, waitFor } from "./browser.mjs";

export const welcome = "Your folds are as you left them.";
export const diamond = "#shape=0,-60_40,0_0,60&name=Diamond&end";

export const card = tab => texts(tab, "h2, #folds");

// The Diamond is chosen by its link, and any other shape on the shelf.
export async function choose(tab, title) {
  if (title !== "Diamond") return click(tab, `[aria-label=${title}]`);
  await tab(fragment => location.hash = fragment, diamond);
  await waitFor(tab, "#best");
}

// The right arrow aims along the first line that snaps, and H asks for a hint.
export async function aim(tab, key = "ArrowRight") {
  await type(tab, [key]);
  await waitFor(tab, "#confirm");
}

export async function fold(tab, { times = 1, key } = {}) {
  for (let made = 0; made < times; made++) {
    await aim(tab, key);
    await press(tab, "Fold here");
  }
}

// What a new tab has for each of the shapes.
export async function kept(browser, titles) {
  const tab = await browser.openTab();
  const folds = [];
  for (const title of titles) {
    await choose(tab, title);
    folds.push(...await texts(tab, "#folds"));
  }
  return folds;
}

// One tab, the owner, keeps these numbers of folds in these shapes, and lists the Diamond if that's
// among them. A second tab then opens on the fragment, and can't read them until it's released.
export async function keepAndStall(browser, folds, fragment = "") {
  const owner = await browser.openTab();
  for (const [title, times] of Object.entries(folds)) {
    await choose(owner, title);
    if (title === "Diamond") await press(owner, "Keep");

    // The arrow alone doesn't lead far on the Fox.
    await fold(owner, { times, key: title === "Fox" ? "h" : "ArrowRight" });
  }
  await sleep(1000);
  const endStall = await stallStorage(owner);
  const tab = await browser.openTab({ until: loading, fragment });
  const release = async () => {
    await endStall();
    await waitFor(tab, loaded);
    await sleep(1000);
  };
  return { owner, tab, release };
}

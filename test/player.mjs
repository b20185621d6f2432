// A player's hands and eyes, for the scripts about kept sheets.
import { click, press, texts, waitFor } from "./browser.mjs";

export const welcome = "Your folds are as you left them.";
export const diamond = "#shape=0,-60_40,0_0,60&name=Diamond&end";

export const choose = (tab, title) => click(tab, `[aria-label=${title}]`);
export const card = tab => texts(tab, "h2, #folds");

// The right arrow aims along the first line that snaps, and H asks for a hint.
export async function aim(tab, key = "ArrowRight") {
  await tab(key => document.querySelector(".app")
    .dispatchEvent(new KeyboardEvent("keydown", { key, bubbles: true })), key);
  await waitFor(tab, "#confirm");
}

export async function fold(tab, key) {
  await aim(tab, key);
  await press(tab, "Fold here");
}

// What a new tab has for each of the shapes.
export async function kept(browser, titles) {
  const tab = await browser.openTab();
  const folds = [];
  for (const title of titles) {
    await choose(tab, title);
    folds.push(...await texts(tab, "#folds"));
  }
  return folds;
}

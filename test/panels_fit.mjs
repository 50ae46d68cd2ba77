#!/usr/bin/env node
// With their longest news and figures, the panels fit any window at any size of text. Their text
// grows where there's room, and no words are dropped where there isn't.
import assert from "node:assert/strict";
import { withTab } from "./support/chromium.mjs";
import { faultsOfPanels, textSizeOf } from "./support/layout.mjs";
import { faultsInAnyWindow } from "./support/sweep.mjs";
import { a, beanbag, longNames, m, match, p, q, solo } from "./support/tosses.mjs";

const screens = [
  // In these two, the last toss has a long verdict and the way ahead is closed.
  solo([a, q, q]),
  match([m, m, m, m, m, a, beanbag(2250, 1250), p, m], longNames),
  // In these, the child whose turn it is stands at the right-hand edge of lane 4.
  match([a, q, m]),
  match([m, m, m, q, m, m, m], longNames),
];

// How many times as large this text is at 24 px as at 16.
async function growthOf(tab, selector) {
  await tab.setTextSize(16);
  const usualSize = await tab.run(textSizeOf, selector);
  await tab.setTextSize(24);
  return (await tab.run(textSizeOf, selector)) / usualSize;
}

const labels = () =>
  [...document.querySelectorAll(".tosses-left, .pocket strong, .company")].map((it) =>
    it.innerText.replace(/\s+/g, " "),
  );

await withTab(async (tab) => {
  for (const screen of screens) {
    await tab.catchUpWith(screen);
    await tab.run(() => {
      for (const score of document.querySelectorAll(".claimed dd, .best dd, .score")) {
        score.textContent = "300.00 m";
      }
    });
    assert.deepEqual(await faultsInAnyWindow(tab, faultsOfPanels), []);
  }

  await tab.resize(1920, 1080);
  for (const selector of [".announcement p", ".name", ".score", ".pocket strong", ".company", ".legend"]) {
    assert.equal((await growthOf(tab, selector)).toFixed(2), "1.50", selector);
  }

  // This screen has its own news and figures, on a laptop, a desktop and a phone.
  await tab.resume(match([a, q, m]));
  assert.deepEqual(await faultsInAnyWindow(tab, faultsOfPanels, [[1024, 700], [1280, 800], [360, 640]]), []);
  await tab.resize(1280, 800);
  assert.ok((await growthOf(tab, ".announcement p")) > 1);
  await tab.resize(360, 640);
  await tab.setTextSize(24);
  assert.deepEqual(
    await tab.run(labels),
    ["8 tosses left", "9 tosses left", "Beanbag", "Stone", "Bottle cap", "Play alone"],
  );
});

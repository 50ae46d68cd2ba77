#!/usr/bin/env node
// With the browser's text set larger, Ben can be seen on his turn, in lane 4 of row 2.
import assert from "node:assert/strict";
import { withTab } from "./support/chromium.mjs";
import { faultsOfPanels, textSizeOf } from "./support/layout.mjs";
import { a, m, match, q } from "./support/tosses.mjs";

await withTab(async (tab) => {
  await tab.resize(1280, 800);
  await tab.resume(match([a, q, m]));
  const usualSize = await tab.run(textSizeOf, ".announcement p");
  await tab.setTextSize(24);
  assert.ok((await tab.run(textSizeOf, ".announcement p")) > usualSize);

  const faults = [];
  for (const [size, width, height] of [[24, 1280, 800], [20, 1024, 700], [24, 360, 640]]) {
    await tab.setTextSize(size);
    await tab.resize(width, height);
    for (const fault of await tab.run(faultsOfPanels)) faults.push(`${width} wide: ${fault}`);
  }

  assert.deepEqual(faults, []);
  const labels = await tab.run(() =>
    [...document.querySelectorAll(".tosses-left, .pocket strong, .company")].map((it) => it.innerText),
  );
  assert.deepEqual(
    labels.map((label) => label.replace(/\s+/g, " ")),
    ["8 tosses left", "9 tosses left", "Beanbag", "Stone", "Bottle cap", "Play alone"],
  );
});

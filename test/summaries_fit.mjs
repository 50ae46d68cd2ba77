#!/usr/bin/env node
// The summaries and the dialogs fit any window at any size of text.
import assert from "node:assert/strict";
import { withTab } from "./support/chromium.mjs";
import { faultsOfDialog, faultsOfSummary, textSizeOf } from "./support/layout.mjs";
import { faultsInAnyWindow } from "./support/sweep.mjs";
import { longNames, m, match, solo } from "./support/tosses.mjs";

await withTab(async (tab) => {
  for (const screen of [match(Array(12).fill(m), longNames), solo([m, m, m])]) {
    await tab.catchUpWith(screen);
    assert.deepEqual(await faultsInAnyWindow(tab, faultsOfSummary), []);
  }

  await tab.keep(match([m], longNames));
  await tab.click(".company");
  assert.deepEqual(await faultsInAnyWindow(tab, faultsOfDialog), []);
  await tab.click("dialog[open] button:nth-child(2)");
  assert.deepEqual(await faultsInAnyWindow(tab, faultsOfDialog), []);

  await tab.resume(match([m]));
  await tab.click("[aria-label='New course']");
  assert.deepEqual(await faultsInAnyWindow(tab, faultsOfDialog), []);

  await tab.resume(solo([]));
  await tab.click("[aria-label='How to play']");
  await tab.click(".help summary");
  assert.deepEqual(await faultsInAnyWindow(tab, faultsOfDialog), []);

  // That one is meant to scroll, so its text has room to grow even on a phone.
  await tab.resize(360, 640);
  await tab.setTextSize(24);
  assert.equal(await tab.run(textSizeOf, ".help p"), 24);
});

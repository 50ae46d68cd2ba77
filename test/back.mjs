#!/usr/bin/env node
// Back returns to a page that was frozen in the back/forward cache, and it catches up.
import assert from "node:assert/strict";
import { withTab } from "./support/chromium.mjs";
import { a, b, c, solo } from "./support/tosses.mjs";

const shown = () => ({
  figures: [...document.querySelectorAll(".claimed dd, .best dd")].map((it) => it.textContent),
  markers: document.querySelectorAll(".marker").length,
  news: document.querySelector(".announcement p > *").textContent,
});

await withTab(async (tab) => {
  await tab.resize(1280, 800);
  await tab.resume(solo([a]));

  // Only the frozen page has this, and not one that's loaded afresh.
  await tab.run(() => (window.isFirstPage = true));
  await tab.visit("/");
  await tab.keep(solo([a, b, c]));
  await tab.run(() => history.back());
  await tab.waitUntil(() => window.isFirstPage);
  await tab.settle();
  assert.deepEqual(await tab.run(shown), {
    figures: ["3.25 m", "3.25 m"],
    markers: 3,
    news: "The game went on elsewhere.",
  });

  await tab.press(" ");
  const kept = await tab.run(() => JSON.parse(localStorage.getItem("run/7")).markers);
  assert.deepEqual([kept.length, kept.slice(0, 3)], [4, [a, b, c]]);
});

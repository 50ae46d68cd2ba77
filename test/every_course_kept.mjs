#!/usr/bin/env node
// If "New course" picks a course that has a kept run, that comes back, and none is forgotten. To be
// sure that it does pick one, all 9,999 have a run, which would take a page test a minute to store.
import assert from "node:assert/strict";
import { withTab } from "./support/chromium.mjs";
import { a } from "./support/tosses.mjs";

const shown = () => ({
  isAsking: document.querySelector("dialog[open]") !== null,
  markers: [...document.querySelectorAll(".marker")].map((it) => it.dataset.kind),
  runsKept: Object.keys(localStorage).filter((key) => key.startsWith("run/")).length,
});

await withTab(async (tab) => {
  await tab.resize(1280, 800);
  await tab.visit("/?course=10000");
  await tab.run(
    (text) => {
      for (let number = 1; number <= 9999; number++) localStorage.setItem(`run/${number}`, text);
    },
    JSON.stringify({ markers: [a], has_beaten_best: true, is_over: false }),
  );

  await tab.click("[aria-label='New course']");
  assert.deepEqual(await tab.run(shown), { isAsking: false, markers: ["beanbag"], runsKept: 9999 });
  assert.match(await tab.run(() => location.search), /^\?course=[1-9]\d{0,3}$/);
});

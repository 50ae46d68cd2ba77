#!/usr/bin/env node
// In every theme, on a desktop and a phone, states that mean different things look different on the
// screen, and by more than their hue. A player's color is shown wherever it stands for her.
import assert from "node:assert/strict";
import { withTab } from "./support/chromium.mjs";
import { contrastIn, countOf, difference, paints } from "./support/pictures.mjs";
import { a, m, match, q, solo } from "./support/tosses.mjs";

const four = ["Ann", "Ben", "Cy", "Di"];
const row = (seat) => `.players li:nth-child(${seat + 1})`;

async function* faultsOfAMatch(tab) {
  // It's Ben's turn, and only Cy has no miss.
  await tab.resume(match([m, m, a, m, m], four));
  for (const [seat, misses] of [2, 1, 0, 1].entries()) {
    const picture = await tab.picture(row(seat));
    if (countOf(paints[seat], picture) < 50) yield `${four[seat]} has no color`;
    if (seat !== 1 && difference(picture, await tab.picture(row(1))) < 0.5) yield "whose turn is it?";
    yield* faultsOfMisses(tab, row(seat), misses);
  }

  for (const key of [1, 2, 3]) {
    const button = `.pocket button:nth-child(${key})`;
    await tab.press(`${(key % 3) + 1}`);
    const before = await tab.picture(button);
    await tab.press(`${key}`);
    if (difference(before, await tab.picture(button)) < 0.5) yield `marker ${key} doesn't look picked`;
  }

  await tab.resume(match(Array(12).fill(m), four));
  const standings = await tab.picture(".standings");
  if (paints.some((paint) => countOf(paint, standings) < 50)) yield "the ranking has no colors";
}

// A used miss is a solid disc with a cross, and an unused one is an empty ring.
async function* faultsOfMisses(tab, owner, used) {
  for (const i of [0, 1, 2]) {
    const miss = `${owner} .miss:nth-last-child(${3 - i})`;
    const picture = await tab.picture(miss);
    const middle = picture.slice(4, -4).map((pixels) => pixels.slice(4, -4));
    const hasCross = contrastIn(middle) > 0.2;
    if (hasCross !== i < used) yield `${miss} ${hasCross ? "has a" : "has no"} cross`;
    if (contrastIn(picture) < 0.2) yield `${miss} can't be seen`;
  }
}

async function* faultsOfARun(tab) {
  await tab.resume(solo([...Array(19).fill(q), m]));
  yield* faultsOfMisses(tab, ".misses", 1);

  // Twenty tosses leave her arm half steady.
  const bar = await tab.picture("progress");
  const middle = bar[bar.length >> 1];
  const [full, empty] = [0.4, 0.6].map((share) => [[middle[Math.round(share * middle.length)]]]);
  if (difference(full, empty) === 0) yield "the arm's bar is blank";

  await tab.click(".company");
  await tab.click(".segmented button:last-child");
  const names = await tab.picture(".names");
  if (paints.some((paint) => countOf(paint, names) < 50)) yield "the names have no colors";

  await tab.resume(solo([a, m, m, m]));
  const map = await tab.picture(".journey");
  await tab.run(() => document.querySelector(".journey polyline").remove());
  if (difference(map, await tab.picture(".journey")) === 0) yield "the map has no trail";
}

await withTab(async (tab) => {
  const faults = [];
  for (const [width, height] of [[1000, 700], [360, 640]]) {
    for (const theme of ["usual", "dark", "light"]) {
      await tab.resize(width, height);
      await tab.setTheme(theme);
      for (const findFaults of [faultsOfAMatch, faultsOfARun]) {
        for await (const fault of findFaults(tab)) faults.push(`${theme}, ${width} wide: ${fault}`);
      }
    }
  }

  assert.deepEqual(faults, []);
});

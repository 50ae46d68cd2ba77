#!/usr/bin/env node
// In every theme, on a desktop and a phone, states that mean different things look different on the
// screen, and by more than their hue. A player's color is shown wherever it stands for her.
import assert from "node:assert/strict";
import { withTab } from "./support/chromium.mjs";
import { contrastIn, countOf, difference, paints } from "./support/pictures.mjs";
import { a, b, c, m, match, q, solo } from "./support/tosses.mjs";

const four = ["Ann", "Ben", "Cy", "Di"];
const row = (seat) => `.players li:nth-child(${seat + 1})`;

// It's Ben's turn, and `misses` is how many each player has used.
async function* faultsOfAMatch(tab, kept, misses) {
  await tab.resume(kept);
  for (const [seat, used] of misses.entries()) {
    const picture = await tab.picture(row(seat));
    if (countOf(paints[seat], picture) <= 50) yield `${four[seat]} has no color`;
    if (seat !== 1 && difference(picture, await tab.picture(row(1))) <= 0.5) yield "whose turn is it?";
    yield* faultsOfMisses(tab, row(seat), used);
  }

  for (const key of [1, 2, 3]) {
    const button = `.pocket button:nth-child(${key})`;
    await tab.press(`${(key % 3) + 1}`);
    const before = await tab.picture(button);
    await tab.press(`${key}`);
    if (difference(before, await tab.picture(button)) <= 0.5) yield `marker ${key} doesn't look picked`;
  }
}

// A used miss is a solid disc with a cross, and an unused one is an empty ring.
async function* faultsOfMisses(tab, owner, used) {
  const crosses = await tab.run((it) => document.querySelectorAll(`${it} .miss svg`).length, owner);
  if (crosses !== used) yield `${owner} has ${crosses} crosses`;
  const pictures = [];
  for (const i of [0, 1, 2]) {
    const miss = `${owner} .miss:nth-last-child(${3 - i})`;
    const picture = (pictures[i] = await tab.picture(miss));
    const middle = picture.slice(4, -4).map((pixels) => pixels.slice(4, -4));
    const hasCross = contrastIn(middle) > 0.2;
    if (hasCross !== i < used) yield `${miss} ${hasCross ? "has a" : "has no"} cross`;
    if (contrastIn(picture) < 0.2) yield `${miss} can't be seen`;
  }

  if (used > 0 && difference(pictures[0], pictures[2]) <= 0.2) yield `${owner}'s misses look alike`;
}

// The arm's bar is full at the first of these shares of its length, and empty at the second.
async function* faultsOfARun(tab, kept, misses, shares) {
  await tab.resume(kept);
  yield* faultsOfMisses(tab, ".misses", misses);
  const bar = await tab.picture("progress");
  const middle = bar[bar.length >> 1];
  const [full, empty] = shares.map((share) => [[middle[Math.round(share * middle.length)]]]);
  if (difference(full, empty) === 0) yield "the arm's bar is blank";
}

// This starts from a solo run, and looks at the names, the ranking and the map.
async function* faultsOfWhatOpensOnTop(tab) {
  await tab.click(".company");
  await tab.click(".segmented button:last-child");
  const names = await tab.picture(".names");
  if (paints.some((paint) => countOf(paint, names) < 50)) yield "the names have no colors";

  await tab.resume(match(Array(12).fill(m), four));
  const standings = await tab.picture(".standings");
  if (paints.some((paint) => countOf(paint, standings) < 50)) yield "the ranking has no colors";

  await tab.resume(solo([a, m, m, m]));
  const map = await tab.picture(".journey");
  await tab.run(() => document.querySelector(".journey polyline").remove());
  if (difference(map, await tab.picture(".journey")) === 0) yield "the map has no trail";
}

async function* faultsOfLongerGames(tab) {
  yield* faultsOfAMatch(tab, match([m, m, a, m, m], four), [2, 1, 0, 1]);

  // Twenty tosses leave her arm half steady.
  yield* faultsOfARun(tab, solo([...Array(19).fill(q), m]), 1, [0.4, 0.6]);
  yield* faultsOfWhatOpensOnTop(tab);
}

async function* faultsAfterThreeTosses(tab) {
  yield* faultsOfAMatch(tab, match([a, q, m]), [1, 0]);

  // They've emptied only the last 7% of the bar.
  yield* faultsOfARun(tab, solo([a, b, c]), 0, [0.5, 0.95]);
}

const trials = [
  ...["usual", "dark", "light"].flatMap((theme) => [
    [theme, 1000, 700, faultsOfLongerGames],
    [theme, 360, 640, faultsOfLongerGames],
  ]),
  ["dark", 1280, 800, faultsAfterThreeTosses],
];

await withTab(async (tab) => {
  const faults = [];
  for (const [theme, width, height, findFaults] of trials) {
    await tab.resize(width, height);
    await tab.setTheme(theme);
    for await (const fault of findFaults(tab)) faults.push(`${theme}, ${width} wide: ${fault}`);
  }

  assert.deepEqual(faults, []);
});

#!/usr/bin/env node
// With forced colors, the scoreboards and the choice of marker can still be read.
import assert from "node:assert/strict";
import { withTab } from "./support/chromium.mjs";
import { countOf, difference, paints } from "./support/pictures.mjs";
import { a, b, c, m, match, q, solo } from "./support/tosses.mjs";

const [ann, ben] = [".players li:first-child", ".players li:last-child"];
const [beanbag, cap] = ["[aria-label=Beanbag]", "[aria-label='Bottle cap']"];

await withTab(async (tab) => {
  await tab.resize(1280, 800);
  await tab.setTheme("dark");
  await tab.resume(match([a, q, m]));
  const differ = async (one, other) => difference(await tab.picture(one), await tab.picture(other));
  const crosses = (row) => tab.run((it) => document.querySelectorAll(`${it} .miss svg`).length, row);
  const readable = {
    misses: (await crosses(ann)) === 1 && (await crosses(ben)) === 0,
    usedMiss: (await differ(`${ann} .miss.used`, `${ann} .miss:last-child`)) > 0.2,
    turn: (await differ(ann, ben)) > 0.5,
    annsColor: countOf(paints[0], await tab.picture(ann)) > 50,
    bensColor: countOf(paints[1], await tab.picture(ben)) > 50,
  };

  await tab.press("1");
  const before = [await tab.picture(beanbag), await tab.picture(cap)];
  await tab.press("3");
  readable.beanbag = difference(before[0], await tab.picture(beanbag)) > 0.5;
  readable.cap = difference(before[1], await tab.picture(cap)) > 0.5;

  // Three tosses have emptied the last 7% of the bar.
  await tab.resume(solo([a, b, c]));
  const bar = await tab.picture("progress");
  const [middle, width] = [bar[bar.length >> 1], bar[0].length];
  readable.arm = difference([[middle[width >> 1]]], [[middle[width - 3]]]) === 1;
  assert.deepEqual(Object.keys(readable).filter((it) => !readable[it]), []);
});

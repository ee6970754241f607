#!/usr/bin/env node
// Times hints at a banquet, in the built site. A page test can't, since its clock is simulated.
import { everyPair, openBanquet, openWater, truth } from "./banquet.mjs";
import { close, inPage, report } from "./chromium.mjs";

const limitMs = 2000;

// Each case makes her try as many fish and notes as it can before she finds the hint.
const notAboutLast = everyPair.filter((it) => it.first !== 12);
const cases = [
  ["can’t be directly", everyPair, truth.with(12, 5)],
  ["can’t both be", notAboutLast, truth.with(11, 12).with(12, 5)],
  ["can’t all be", [{ first: 9, second: 1 }], [null, null, 3, 4, 5, 6, 7, 8, 10, 2, 11, 12, 1]],
  ["Your notes put", everyPair, truth.with(12, null)],
  ["Ask about", [], openWater],
  ["Ask about", notAboutLast, openWater],
  ["You need no hint", everyPair, truth],
];

// This runs in the page, from the press until the frame after her words have changed.
async function timeHint() {
  const frame = () => new Promise(requestAnimationFrame);
  const words = () => document.querySelector(".speech")?.textContent;
  while (!words()) await frame();
  const before = words();
  const start = performance.now();
  document.querySelector(".hint-button").click();
  while (words() === before) await frame();
  await frame();
  return { ms: Math.round(performance.now() - start), hint: words() };
}

for (const [due, questions, hosts] of cases) {
  // With a hint paid for already, there's no warning to wait for.
  await openBanquet(questions, hosts, [{ ask: { first: 1, second: 2 } }]);
  const { ms, hint } = await inPage(timeHint);
  report(ms < limitMs && hint.includes(due), `${ms} ms with ${questions.length} notes: ${hint}`);
}

await close();

#!/usr/bin/env node
// Times hints at a banquet, in the built site. A page test can't, since its clock is simulated.
// For the same reason, this also checks that a cited note is scrolled to in real frames.
import { close, inPage, report, send, visitWith } from "./chromium.mjs";

const limitMs = 2000;

// These are the hosts in banquet-1, where fish 0 is the swallower.
const truth = [null, 9, 12, 0, 3, 0, 7, 3, 6, 4, 2, 3, 9];
const openWater = truth.map(() => null);
const everyPair = [];
for (let first = 1; first <= 12; first++) {
  for (let second = 1; second < first; second++) everyPair.push({ first, second });
}

// Each case makes her try as many fish and notes as it can before she finds the hint.
const notAboutLast = everyPair.filter((it) => it.first !== 12);
const cases = [
  ["can’t be directly", everyPair, truth.with(12, 5)],
  ["can’t both be", notAboutLast, truth.with(11, 12).with(12, 5)],
  ["can’t all be", [{ first: 9, second: 1 }], [null, null, 3, 4, 5, 6, 7, 8, 10, 2, 11, 12, 1]],
  ["Your notes put", everyPair, truth.with(12, null)],
  ["Ask about", [], openWater],
  ["Ask about", notAboutLast, openWater],
  ["You need no hint", everyPair, truth],
];

// This runs in the page, from the press until the frame after her words have changed.
async function timeHint() {
  const frame = () => new Promise(requestAnimationFrame);
  const words = () => document.querySelector(".speech")?.textContent;
  while (!words()) await frame();
  const before = words();
  const start = performance.now();
  document.querySelector(".hint-button").click();
  while (words() === before) await frame();
  await frame();
  return { ms: Math.round(performance.now() - start), hint: words() };
}

// This runs in the page too. It takes the round's first hint, which makes the list shorter.
async function showsCitedNote() {
  const frame = () => new Promise(requestAnimationFrame);
  async function find(selector) {
    while (!document.querySelector(selector)) await frame();
    return document.querySelector(selector);
  }

  (await find(".hint-button")).click();
  (await find(".confirm-buttons .primary")).click();
  const cited = await find(".cited");
  for (let frames = 0; frames < 30; frames++) await frame();
  const [note, list] = [cited, cited.parentElement].map((it) => it.getBoundingClientRect());
  return list.top <= note.top && note.bottom <= list.bottom;
}

async function openBanquet(questions, hosts, paid_hints) {
  const dinner = { meal: "banquet", number: 1 };
  await visitWith([{ dinner, questions, paid_hints, hosts, is_over: false }], "/?dinner=banquet-1");
}

for (const [due, questions, hosts] of cases) {
  // With a hint paid for already, there's no warning to wait for.
  await openBanquet(questions, hosts, [{ ask: { first: 1, second: 2 } }]);
  const { ms, hint } = await inPage(timeHint);
  report(ms < limitMs && hint.includes(due), `${ms} ms with ${questions.length} notes: ${hint}`);
}

// Only the first note says anything of the Fangtooth, which is drawn holding the Gulper eel.
const wide = { width: 1280, height: 800, deviceScaleFactor: 1, mobile: false };
const others = everyPair.filter((it) => it.first !== 6 && it.second !== 6).slice(0, 20);
await send("Emulation.setDeviceMetricsOverride", wide);
await openBanquet([{ first: 7, second: 6 }, ...others], openWater.with(7, 6), []);
report(await inPage(showsCitedNote), "the first cited note is scrolled into view");

await close();

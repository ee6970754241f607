#!/usr/bin/env node
// Checks that a cited note is scrolled to in the built site, with real frames. A page test's are
// simulated.
import { everyPair, openBanquet, openWater } from "./banquet.mjs";
import { close, inPage, report, useScreen } from "./chromium.mjs";

// This runs in the page. It takes the round's first hint, which makes the list shorter.
async function showsCitedNote() {
  const frame = () => new Promise(requestAnimationFrame);
  async function find(selector) {
    while (!document.querySelector(selector)) await frame();
    return document.querySelector(selector);
  }

  (await find(".hint-button")).click();
  (await find(".confirm-buttons .primary")).click();
  const cited = await find(".cited");
  for (let frames = 0; frames < 30; frames++) await frame();
  const [note, list] = [cited, cited.parentElement].map((it) => it.getBoundingClientRect());
  return list.top <= note.top && note.bottom <= list.bottom;
}

// Only the first note says anything of the Fangtooth, which is drawn holding the Gulper eel.
const others = everyPair.filter((it) => it.first !== 6 && it.second !== 6).slice(0, 20);
await useScreen({ width: 1280, height: 800 });
await openBanquet([{ first: 7, second: 6 }, ...others], openWater.with(7, 6), []);
report(await inPage(showsCitedNote), "the first cited note is scrolled into view");

await close();

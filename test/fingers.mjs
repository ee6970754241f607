#!/usr/bin/env node
// Touches the built site with two fingers. A page test can't see whether the page has zoomed, or
// put a finger where there's no element.
import { close, inPage, report, send, until, useScreen, visitWith } from "./chromium.mjs";

async function openBanquet(width, height) {
  await useScreen({ width, height, isTouch: true });
  await visitWith([], "/?dinner=banquet-1");
  await until(() => document.querySelector("#tank") !== null);
}

// `points` has every finger that's down afterward.
async function touch(type, ...points) {
  const touchPoints = points.map((point, id) => ({ ...point, id }));
  await send("Input.dispatchTouchEvent", { type, touchPoints });
  await inPage(() => new Promise(requestAnimationFrame));
}

function middleOf(selector) {
  return inPage((selector) => {
    const { x, y, width, height } = document.querySelector(selector).getBoundingClientRect();
    return { x: x + width / 2, y: y + height / 2 };
  }, selector);
}

// The page ends well above the foot of this screen.
await openBanquet(800, 1800);
const swallower = await middleOf("#fish-0");
await touch("touchStart", await middleOf("#fish-6"));
await touch("touchMove", swallower);
await until(() => document.querySelector(".carried text") !== null);
await touch("touchStart", swallower, { x: 400, y: 1790 });
await touch("touchEnd");
const place = await inPage(() => document.querySelector("#fish-6").ariaDescription);
report(place === "in open water", `a finger below the page leaves a dragged fish ${place}`);

// This comes last, since the zoom outlasts the page.
await openBanquet(360, 640);
for (let step = 0; step <= 10; step++) {
  const [upper, lower] = [{ x: 40, y: 240 - 8 * step }, { x: 40, y: 280 + 8 * step }];
  await touch(step === 0 ? "touchStart" : "touchMove", upper, lower);
}

await touch("touchEnd");
const scale = await inPage(() => visualViewport.scale);
report(scale > 1.2, `a pinch on empty water zooms by ${scale.toFixed(1)}`);

await close();

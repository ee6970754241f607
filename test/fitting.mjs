#!/usr/bin/env node
// Checks that every button, note and mark shows whole in the built site. A page test can't change
// the browser's font size.
import { close, inPage, report, send, until, visitWith } from "./chromium.mjs";
import { findFaults } from "./faults.mjs";

const asked = (...pairs) => pairs.map(([first, second]) => ({ first, second }));
const lunch = { dinner: { meal: "lunch", number: 1 }, questions: asked([4, 2], [2, 6], [5, 1]) };

// Each has a name, the saved round that it starts from, and what's pressed there.
const scenes = [
  ["two picked at lunch", lunch, ["#fish-1", "#fish-4"]],
  ["a lunch's results", { ...lunch, is_over: true }, []],
  ["the solver's notes", { ...lunch, is_over: true }, ["[role=tab]:last-child"]],
];

const screens = [
  { width: 320, height: 568, font: 20, isTouch: true },
  { width: 390, height: 844, font: 20, isTouch: true },
  { width: 390, height: 844, font: 24, isTouch: true },
  { width: 1024, height: 768, font: 24, isTouch: false },
];

async function useScreen({ width, height, font, isTouch }) {
  const metrics = { width, height, deviceScaleFactor: 1, mobile: isTouch };
  await send("Emulation.setDeviceMetricsOverride", metrics);
  await send("Emulation.setTouchEmulationEnabled", { enabled: isTouch });
  await send("Page.setFontSizes", { fontSizes: { standard: font } });
  await inPage(() => new Promise(requestAnimationFrame));
}

async function press(selector) {
  await until((selector) => document.querySelector(selector) !== null, selector);
  await inPage((selector) => {
    document.querySelector(selector).dispatchEvent(new PointerEvent("click", { bubbles: true }));
    return new Promise(requestAnimationFrame);
  }, selector);
}

// Then nothing is caught on its way to its place.
const stillness = { name: "prefers-reduced-motion", value: "reduce" };
await send("Emulation.setEmulatedMedia", { features: [stillness] });

for (const [name, sitting, presses] of scenes) {
  await visitWith([{ questions: [], hosts: [], is_over: false, ...sitting }], "/");
  await until(() => document.querySelector(".paper") !== null);
  for (const selector of presses) await press(selector);
  const failures = [];
  for (const screen of screens) {
    await useScreen(screen);
    const faults = await inPage(findFaults, screen.width);
    const { width, height, font, isTouch } = screen;
    const where = `${width} by ${height}, ${isTouch ? "touch" : "mouse"}, font ${font}`;
    if (faults.length > 0) failures.push(`\n  ${where}: ${faults.join("; ")}`);
  }

  report(failures.length === 0, `${name}, on ${screens.length} screens${failures.join("")}`);
}

await close();

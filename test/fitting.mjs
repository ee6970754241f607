#!/usr/bin/env node
// Checks that every button, note and mark shows whole in the built site. A page test can't change
// the browser's font size.
import { close, has, inPage, press, report, send, until, useScreen, visitWith } from "./chromium.mjs";
import { findFaults } from "./faults.mjs";

const asked = (...pairs) => pairs.map(([first, second]) => ({ first, second }));
const lunch = { dinner: { meal: "lunch", number: 1 }, questions: asked([4, 2], [2, 6], [5, 1]) };
const gamble = { ...lunch, hosts: [null, 0, 5, 0, 2, 1, 5] };

// This one has the longest names and words, and notes whose numbers have two digits.
const banquet = {
  dinner: { meal: "banquet", number: 1 },
  questions: asked(...[2, 3, 4, 5, 6, 7, 8, 9, 10, 11].map((other) => [1, other])),
  paid_hints: [{ ask: { first: 1, second: 2 } }],
};

// Its hint names eleven fish.
const tangle = {
  ...banquet,
  questions: asked([9, 1]),
  hosts: [null, null, 3, 4, 5, 6, 7, 8, 10, 2, 11, 12, 1],
};

const over = (sitting) => ({ ...sitting, is_over: true });
const labeled = (name) => `[aria-label='${name}']`;
const twoPicked = ".moves button + button";
const share = ".next button";

// These run in the page.
const allowCopying = () => (navigator.clipboard.writeText = async () => {});
const refuseCopying = () => (navigator.clipboard.writeText = () => Promise.reject(new Error()));

// Each has a name, the saved round that it starts from, what's pressed or run there, and what then
// shows. Between them they have every button and message that the game has.
const scenes = [
  ["a new supper", { dinner: { meal: "supper", number: 1 }, questions: [] }, [], ".directions"],
  ["two picked at lunch", lunch, ["#fish-1", "#fish-4"], twoPicked],
  ["two picked at a banquet", banquet, ["#fish-8", "#fish-12"], twoPicked],
  ["one picked in a belly", tangle, ["#fish-8"], ".moves button"],
  ["a long hint", tangle, [".hint-button"], ".hinting"],
  ["the warning about a hint", lunch, [".hint-button"], "dialog"],
  ["the warning about a gamble", gamble, [".cough"], "dialog"],
  ["the warning about New dinner", lunch, [labeled("New dinner")], "dialog"],
  ["How to play", lunch, [labeled("How to play")], "dialog"],
  ["the coughing", over(banquet), [labeled("Watch again")], ".skip"],
  ["a lunch's results", over(lunch), [], ".next"],
  ["the solver's notes", over(lunch), ["[role=tab]:last-child"], ".notes li:nth-child(8)"],
  ["a banquet's results", over(banquet), [], ".next"],
  ["a link that's copied", over(lunch), [allowCopying, share], ".copied"],
  ["a link that can't be copied", over(banquet), [refuseCopying, share], ".refused"],
];

// For each font, these are the narrowest window that's promised, a phone or two, and windows that
// are only just wide enough for a wider arrangement.
const windowsByFont = {
  16: [[320, 568], [360, 640], [601, 360], [770, 600], [1001, 568]],
  20: [[320, 568], [390, 844], [601, 360], [1001, 568], [1251, 568]],
  24: [[390, 844], [601, 360], [1024, 768], [1501, 568]],
};

const screens = [true, false].flatMap((isTouch) =>
  Object.entries(windowsByFont).flatMap(([font, windows]) =>
    windows.map(([width, height]) => ({ width, height, font: Number(font), isTouch })),
  ),
);

async function setScene(sitting, steps, sign) {
  await visitWith([{ hosts: [], is_over: false, ...sitting }], "/");
  for (const step of steps) await (typeof step === "string" ? press(step) : inPage(step));
  await until(has, sign);
}

// Then nothing is caught on its way to its place.
const stillness = { name: "prefers-reduced-motion", value: "reduce" };
await send("Emulation.setEmulatedMedia", { features: [stillness] });

for (const [name, sitting, steps, sign] of scenes) {
  await setScene(sitting, steps, sign);
  const failures = [];
  for (const screen of screens) {
    await useScreen(screen);

    // Some scenes end by themselves, or when the window changes.
    if (!(await inPage(has, sign))) await setScene(sitting, steps, sign);
    const faults = await inPage(findFaults, screen.width);
    const { width, height, font, isTouch } = screen;
    const where = `${width} by ${height}, ${isTouch ? "touch" : "mouse"}, font ${font}`;
    if (faults.length > 0) failures.push(`\n  ${where}: ${faults.join("; ")}`);
  }

  report(failures.length === 0, `${name}, on ${screens.length} screens${failures.join("")}`);
}

await close();

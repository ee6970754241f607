#!/usr/bin/env node
// Times hints at a banquet, in the built site. A page test can't, since its clock is simulated.
// For the same reason, this also checks that a cited note is scrolled to in real frames.
import { spawn } from "node:child_process";
import { mkdtempSync, readFileSync, rmSync } from "node:fs";
import { createServer } from "node:http";
import { tmpdir } from "node:os";
import { extname, join } from "node:path";

const limitMs = 2000;

// These are the hosts in banquet-1, where fish 0 is the swallower.
const truth = [null, 9, 12, 0, 3, 0, 7, 3, 6, 4, 2, 3, 9];
const openWater = truth.map(() => null);
const everyPair = [];
for (let first = 1; first <= 12; first++) {
  for (let second = 1; second < first; second++) everyPair.push({ first, second });
}

// Each case makes her try as many fish and notes as it can before she finds the hint.
const notAboutLast = everyPair.filter((it) => it.first !== 12);
const cases = [
  ["can’t be directly", everyPair, truth.with(12, 5)],
  ["can’t both be", notAboutLast, truth.with(11, 12).with(12, 5)],
  ["can’t all be", [{ first: 9, second: 1 }], [null, null, 3, 4, 5, 6, 7, 8, 10, 2, 11, 12, 1]],
  ["Your notes put", everyPair, truth.with(12, null)],
  ["Ask about", [], openWater],
  ["Ask about", notAboutLast, openWater],
  ["You need no hint", everyPair, truth],
];

const types = { ".html": "text/html", ".js": "text/javascript", ".css": "text/css" };
const server = createServer((request, response) => {
  const path = new URL(request.url, "http://127.0.0.1").pathname;
  const file = join(process.env.SITE, path === "/" ? "index.html" : path);
  try {
    const body = readFileSync(file);
    response.writeHead(200, { "content-type": types[extname(file)] ?? "text/plain" }).end(body);
  } catch {
    response.writeHead(404).end();
  }
});
await new Promise((listening) => server.listen(0, "127.0.0.1", listening));
const site = `http://127.0.0.1:${server.address().port}`;

const profile = mkdtempSync(join(tmpdir(), "hint-speed-"));
const browser = spawn(
  process.env.CHROME_PATH ?? "chromium",
  ["--headless", "--no-sandbox", "--remote-debugging-pipe", `--user-data-dir=${profile}`],
  { stdio: ["ignore", "ignore", "ignore", "pipe", "pipe"] },
);
const closed = new Promise((done) => browser.on("exit", done));
const watchdog = setTimeout(() => {
  console.log("The page never answered.");
  browser.kill("SIGKILL");
  process.exit(1);
}, 120_000);

// Chromium's protocol sends each message as JSON, with a zero byte after it.
const waiting = new Map();
let unread = "";
let lastId = 0;
browser.stdio[4].setEncoding("utf8").on("data", (text) => {
  const messages = (unread + text).split("\0");
  unread = messages.pop();
  for (const message of messages.map((it) => JSON.parse(it))) {
    waiting.get(message.id ?? message.method)?.(message.result);
  }
});

function heard(key) {
  return new Promise((done) => waiting.set(key, done));
}

function send(method, params, sessionId) {
  browser.stdio[3].write(JSON.stringify({ id: ++lastId, method, params, sessionId }) + "\0");
  return heard(lastId);
}

const { targetId } = await send("Target.createTarget", { url: "about:blank" });
const { sessionId } = await send("Target.attachToTarget", { targetId, flatten: true });
await send("Page.enable", {}, sessionId);

async function visit(path) {
  const loaded = heard("Page.loadEventFired");
  await send("Page.navigate", { url: site + path }, sessionId);
  await loaded;
}

async function inPage(code, argument) {
  const expression = `(${code})(${JSON.stringify(argument)})`;
  const options = { expression, awaitPromise: true, returnByValue: true };
  return (await send("Runtime.evaluate", options, sessionId)).result.value;
}

// This runs in the page, from the press until the frame after her words have changed.
async function timeHint() {
  const frame = () => new Promise(requestAnimationFrame);
  const words = () => document.querySelector(".speech")?.textContent;
  while (!words()) await frame();
  const before = words();
  const start = performance.now();
  document.querySelector(".hint-button").click();
  while (words() === before) await frame();
  await frame();
  return { ms: Math.round(performance.now() - start), hint: words() };
}

// This runs in the page too. It takes the round's first hint, which makes the list shorter.
async function showsCitedNote() {
  const frame = () => new Promise(requestAnimationFrame);
  async function find(selector) {
    while (!document.querySelector(selector)) await frame();
    return document.querySelector(selector);
  }

  (await find(".hint-button")).click();
  (await find(".confirm-buttons .primary")).click();
  const cited = await find(".cited");
  for (let frames = 0; frames < 30; frames++) await frame();
  const [note, list] = [cited, cited.parentElement].map((it) => it.getBoundingClientRect());
  return list.top <= note.top && note.bottom <= list.bottom;
}

async function openBanquet(questions, hosts, paid_hints) {
  const dinner = { meal: "banquet", number: 1 };
  const diary = { sittings: [{ dinner, questions, paid_hints, hosts, is_over: false }] };
  await visit("/icon.svg");
  await inPage((text) => localStorage.setItem("who-swallowed-whom", text), JSON.stringify(diary));
  await visit("/?dinner=banquet-1");
}

for (const [due, questions, hosts] of cases) {
  // With a hint paid for already, there's no warning to wait for.
  await openBanquet(questions, hosts, [{ ask: { first: 1, second: 2 } }]);
  const { ms, hint } = await inPage(timeHint);
  const isGood = ms < limitMs && hint.includes(due);
  console.log(`${isGood ? "ok" : "FAILED"}: ${ms} ms with ${questions.length} notes: ${hint}`);
  if (!isGood) process.exitCode = 1;
}

// Only the first note says anything of the Fangtooth, which is drawn holding the Gulper eel.
const wide = { width: 1280, height: 800, deviceScaleFactor: 1, mobile: false };
const others = everyPair.filter((it) => it.first !== 6 && it.second !== 6).slice(0, 20);
await send("Emulation.setDeviceMetricsOverride", wide, sessionId);
await openBanquet([{ first: 7, second: 6 }, ...others], openWater.with(7, 6), []);
const isShown = await inPage(showsCitedNote);
console.log(`${isShown ? "ok" : "FAILED"}: the first cited note is scrolled into view`);
if (!isShown) process.exitCode = 1;

send("Browser.close");
await closed;
clearTimeout(watchdog);
server.close();
rmSync(profile, { recursive: true, force: true, maxRetries: 5 });

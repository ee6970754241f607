// Serves the built site and opens one tab in Chromium, for the scripts that need what a page test
// doesn't have.
import { spawn } from "node:child_process";
import { mkdtempSync, readFileSync, rmSync } from "node:fs";
import { createServer } from "node:http";
import { tmpdir } from "node:os";
import { extname, join } from "node:path";

const types = { ".html": "text/html", ".js": "text/javascript", ".css": "text/css" };
const server = createServer(({ url }, response) => {
  const path = new URL(url, "http://127.0.0.1").pathname;
  const file = join(process.env.SITE, path === "/" ? "index.html" : path);
  try {
    const body = readFileSync(file);
    response.writeHead(200, { "content-type": types[extname(file)] ?? "text/plain" }).end(body);
  } catch {
    response.writeHead(404).end();
  }
});
await new Promise((listening) => server.listen(0, "127.0.0.1", listening));
const site = `http://127.0.0.1:${server.address().port}`;

const profile = mkdtempSync(join(tmpdir(), "swallowed-"));
const browser = spawn(
  process.env.CHROME_PATH ?? "chromium",
  ["--headless", "--no-sandbox", "--remote-debugging-pipe", `--user-data-dir=${profile}`],
  { stdio: ["ignore", "ignore", "ignore", "pipe", "pipe"] },
);
const closed = new Promise((done) => browser.on("exit", done));
const watchdog = setTimeout(() => {
  console.log("The page never answered.");
  browser.kill("SIGKILL");
  process.exit(1);
}, 120_000);

// Chromium's protocol sends each message as JSON, with a zero byte after it.
const waiting = new Map();
let unread = "";
let lastId = 0;
browser.stdio[4].setEncoding("utf8").on("data", (text) => {
  const messages = (unread + text).split("\0");
  unread = messages.pop();
  for (const message of messages.map((it) => JSON.parse(it))) {
    waiting.get(message.id ?? message.method)?.(message.result);
  }
});

function heard(key) {
  return new Promise((done) => waiting.set(key, done));
}

function request(method, params, sessionId) {
  browser.stdio[3].write(JSON.stringify({ id: ++lastId, method, params, sessionId }) + "\0");
  return heard(lastId);
}

const { targetId } = await request("Target.createTarget", { url: "about:blank" });
const { sessionId } = await request("Target.attachToTarget", { targetId, flatten: true });

// Sends a command to the tab.
export function send(method, params = {}) {
  return request(method, params, sessionId);
}

await send("Page.enable");

export async function visit(path) {
  const loaded = heard("Page.loadEventFired");
  await send("Page.navigate", { url: site + path });
  await loaded;
}

export async function inPage(code, argument) {
  const expression = `(${code})(${JSON.stringify(argument)})`;
  const options = { expression, awaitPromise: true, returnByValue: true };
  return (await send("Runtime.evaluate", options))?.result.value;
}

// `font` is the browser's own font size, in pixels.
export async function useScreen({ width, height, font = 16, isTouch = false }) {
  const metrics = { width, height, deviceScaleFactor: 1, mobile: isTouch };
  await send("Emulation.setDeviceMetricsOverride", metrics);
  await send("Emulation.setTouchEmulationEnabled", { enabled: isTouch, maxTouchPoints: 5 });
  await send("Page.setFontSizes", { fontSizes: { standard: font } });
  await inPage(() => new Promise(requestAnimationFrame));
}

// Waits until `code` is true in the page, even across a change of page.
export async function until(code, argument) {
  while (!(await inPage(code, argument))) await new Promise((done) => setTimeout(done, 20));
}

// This runs in the page.
export function has(selector) {
  return document.querySelector(selector) !== null;
}

// Waits for an element to appear, and clicks it.
export async function press(selector) {
  await until(has, selector);
  await inPage((selector) => {
    document.querySelector(selector).dispatchEvent(new PointerEvent("click", { bubbles: true }));
    return new Promise(requestAnimationFrame);
  }, selector);
}

// Opens `path` with just these sittings saved.
export async function visitWith(sittings, path) {
  const diary = JSON.stringify({ sittings });
  await visit("/icon.svg");
  await inPage((text) => localStorage.setItem("who-swallowed-whom", text), diary);
  await visit(path);
}

export function report(isGood, text) {
  console.log(`${isGood ? "ok" : "FAILED"}: ${text}`);
  if (!isGood) process.exitCode = 1;
  watchdog.refresh();
}

export async function close() {
  request("Browser.close");
  await closed;
  clearTimeout(watchdog);
  server.close();
  rmSync(profile, { recursive: true, force: true, maxRetries: 5 });
}

#!/usr/bin/env node
// Presses "Challenge a friend" in a browser that refuses to copy. A page test's never does.
import { close, inPage, press, report, until, visitWith } from "./chromium.mjs";

const refusal = "This browser wouldn’t copy it, but this page’s address is the link.";

// These run in the page.
const refuseCopying = () => (navigator.clipboard.writeText = () => Promise.reject(new Error()));
const readMessage = () => document.querySelector(".sharing").textContent;

await visitWith([], "/?dinner=lunch-1");
await inPage(refuseCopying);
for (const button of [".cough", ".confirm-buttons .danger", ".skip", ".next button"]) {
  await press(button);
}

await until(readMessage);
const message = await inPage(readMessage);
report(message === refusal, `it says "${message}"`);
await new Promise((done) => setTimeout(done, 6000));
report((await inPage(readMessage)) === "", "six seconds later, that has gone");

await close();

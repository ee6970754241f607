#!/usr/bin/env node
// Back may bring a whole page out of the browser's cache, with no load. A page test has no such
// cache, so this checks in the built site that it still counts as opening the page's dinner.
import { close, inPage, report, until, visit, visitWith } from "./chromium.mjs";

function begun(number) {
  const questions = [{ first: 1, second: 2 }];
  return { dinner: { meal: "lunch", number }, questions, hosts: [], is_over: false };
}

// This runs in the page.
function isAt(code) {
  return location.search === `?dinner=${code}` && document.querySelector(".meals") !== null;
}

await visitWith([begun(1), begun(2)], "/?dinner=lunch-1");
await until(isAt, "lunch-1");
await visit("/?dinner=lunch-2");
await until(isAt, "lunch-2");
await inPage(() => history.back());
await until(isAt, "lunch-1");

for (const meal of ["snack", "lunch"]) {
  await inPage((meal) => document.querySelector(`#meal-${meal}`).click(), meal);
  await until((meal) => document.querySelector(`#meal-${meal}`).ariaPressed === "true", meal);
}

const address = await inPage(() => location.search);
report(address === "?dinner=lunch-1", `after Back to lunch-1, Snack and Lunch lead to ${address}`);
await close();

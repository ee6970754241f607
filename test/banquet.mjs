// What the scripts that take hints know of banquet-1.
import { visitWith } from "./chromium.mjs";

// These are its hosts, where fish 0 is the swallower.
export const truth = [null, 9, 12, 0, 3, 0, 7, 3, 6, 4, 2, 3, 9];
export const openWater = truth.map(() => null);

export const everyPair = [];
for (let first = 1; first <= 12; first++) {
  for (let second = 1; second < first; second++) everyPair.push({ first, second });
}

export async function openBanquet(questions, hosts, paid_hints) {
  const dinner = { meal: "banquet", number: 1 };
  await visitWith([{ dinner, questions, paid_hints, hosts, is_over: false }], "/?dinner=banquet-1");
}

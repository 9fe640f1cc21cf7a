#!/usr/bin/env node
// Challenges a friend in a browser that refuses to copy. A page test's browser always copies.
import { deepEqual, match } from "node:assert/strict";
import { withPhone } from "./support/chromium.mjs";

// Who to blindfold in each pair of shift 7. The first wastes a blindfold, and the rest are right.
const answers = ["234", "24", "16", "3456", "13567", "124", "12467", "3458"];

await withPhone(async phone => {
  await phone.visit("/?shift=7");
  await phone.run(() => {
    navigator.clipboard.writeText = () => Promise.reject(new DOMException("Refused", "NotAllowedError"));
    document.querySelector("[role=switch]").click();
  });

  await phone.step("Open the shop");
  for (const [index, numbers] of answers.entries()) {
    if (await phone.text("dialog")) await phone.step("I’m ready");
    for (const key of numbers) {
      for (const type of ["keyDown", "keyUp"]) await phone.send("Input.dispatchKeyEvent", { type, key });
    }

    for (const label of ["Glasses off!", "Skip ahead", index < 7 ? "Next pair" : "Close up"]) await phone.step(label);
  }

  await phone.step("Challenge a friend");
  const lines = await phone.run(() => document.querySelector(".farewell p").innerText.split("\n"));
  match(lines.pop(), /^http:\S+\/\?shift=7$/);
  deepEqual(lines, ["Copy this and send it:", "Who Can See the Basilisk: 3,350 points (no clock)", "🙈😎😎😎😎😎😎😎"]);
});

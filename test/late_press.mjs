#!/usr/bin/env node
// Takes each kind of step, and lets the page hear the second half of the double press late, as a
// slow device would. That half must do nothing, whichever button has come under the finger.
import { equal, notEqual } from "node:assert/strict";
import { withPhone } from "./support/chromium.mjs";

const pair = ["Glasses off!", "Skip ahead", "Next pair"];
const steps = [
  ...["Practice (1)", "4, Finn", "5, Dev", "Glasses off!", "Skip ahead", "One more bounce"],
  ...["Pause and see the rules", "Carry on", "Glasses off!", "Skip ahead", "All done"],
  ...["Today’s shift", "Leave the shop", "Open the shop"],
  ...["I’m ready", ...pair, ...pair, ...pair, "I’m ready", ...pair, ...pair, ...pair],
  ...["I’m ready", ...pair, "Glasses off!", "Skip ahead", "Close up", "Another shift", "Leave the shop"],
  ...["Practice (8)", "Glasses off!", "Skip ahead", "Next shop"],
];

// The first screen's shop plays by itself, and is inert.
function readScreen() {
  const matches = selector => [...document.querySelectorAll(selector)].filter(it => !it.closest("[inert]"));
  return {
    buttons: matches(document.querySelector("dialog") ? "dialog button" : "button").map(it => it.ariaLabel ?? it.textContent),
    words: matches("button, .eyebrow, [role=status]").map(it => [it.ariaLabel, it.ariaPressed, it.textContent]).join("\n"),
  };
}

// Stretches a button over the window, or puts it back. Some window's layout could put any button
// under the finger.
function stretch(label) {
  for (const button of document.querySelectorAll("button[popover]")) {
    button.popover = null;
    button.style.cssText = button.oldStyle;
  }

  if (!label) return;
  const button = [...document.querySelectorAll("button")].find(it => (it.ariaLabel ?? it.textContent) === label);
  button.oldStyle = button.style.cssText;
  button.style.cssText = "position: fixed; inset: 0; width: 100vw; height: 100vh; translate: none; transition: none";
  button.popover = "manual";
  button.showPopover();
}

await withPhone(async phone => {
  async function tap(label, time) {
    await phone.run(stretch, label);
    await phone.tap({ x: 195, y: 400 }, time);
    await phone.run(stretch, null);
  }

  async function pressEnter(time) {
    const enter = { key: "Enter", text: "\r", windowsVirtualKeyCode: 13, timestamp: time / 1000 };
    for (const type of ["keyDown", "keyUp"]) await phone.send("Input.dispatchKeyEvent", { type, ...enter });
  }

  await phone.visit("/");
  await phone.run(() => localStorage.setItem("practice-list", '{"shops":[{"seed":3,"fitting":"aviators","flip":"left_to_right"}]}'));
  await phone.visit("/?shift=7");

  // With no time between frames, only a press can end a round or a reveal.
  await phone.run(() => {
    const request = requestAnimationFrame;
    window.requestAnimationFrame = callback => request(() => callback(0));
  });

  for (const [index, step] of steps.entries()) {
    const before = await phone.run(readScreen), time = Date.now();
    await tap(step, time);
    await phone.look();
    const { buttons, words } = await phone.run(readScreen);
    notEqual(words, before.words, `"${step}" didn't count, half a second after its screen showed.`);

    // Once is enough for each kind of step, and a blindfold isn't one.
    if (steps.indexOf(step) < index || /^\d/.test(step)) continue;

    for (const second of [...buttons, "Enter"]) {
      await (second === "Enter" ? pressEnter(time + 200) : tap(second, time + 200));
      equal((await phone.run(readScreen)).words, words, `A double press of "${step}" also pressed "${second}".`);
    }
  }
});

#!/usr/bin/env node
// Double-taps the buttons that start the slowest deals that we know of, with the CPU slowed down.
import { equal } from "node:assert/strict";
import { setTimeout as sleep } from "node:timers/promises";
import { withPhone } from "./support/chromium.mjs";

async function doubleTap(phone, label, rate) {
  const place = await phone.find(label);
  await phone.slowDown(rate);
  const time = Date.now();
  await Promise.all([phone.tap(place, time), sleep(200).then(() => phone.tap(place, time + 200))]);
  await phone.look();
  await phone.slowDown(1);
}

const shop = (seed, fitting, flip = "left_to_right") => ({ seed, fitting, flip });
const list = (...shops) => JSON.stringify({ shops });

async function practice(phone, first, second) {
  await phone.run(saved => localStorage.setItem("practice-list", saved), list(first, second));
  await phone.visit("/");
  await phone.step("Practice (2)");
}

async function nextPair(phone, rate) {
  await phone.visit("/?shift=18510");
  await phone.step("Open the shop");
  while (!(await phone.text(".eyebrow, .waves")).startsWith("Pair 7 of 8 | Direct")) {
    await phone.step(await phone.text("dialog .primary") || await phone.text(".advance"));
  }

  while (await phone.text(".advance") !== "Next pair") await sleep(100);
  await phone.look();
  await doubleTap(phone, "Next pair", rate);
  equal(await phone.text(".eyebrow, .pile h3, .advance"), "Pair 8 of 8 | 4 blindfolds left | Glasses off!");
  await phone.step("Glasses off!");
  equal(await phone.text(".advance"), "Skip ahead");
}

async function nextShop(phone, rate) {
  await practice(phone, shop(3, "aviators"), shop(18510, "goggles"));
  for (const label of ["Glasses off!", "Skip ahead"]) await phone.step(label);
  await doubleTap(phone, "Next shop", rate);
  equal(await phone.text(".eyebrow, .advance"), "Shift 18510, pair 8 | Glasses off!");
  equal(
    await phone.run(() => localStorage.getItem("practice-list")),
    list(shop(18510, "goggles"), shop(3, "aviators", "top_to_bottom")),
  );
}

async function skipAhead(phone, rate) {
  await practice(phone, shop(17168, "hearts"), shop(40, "rounds"));
  for (const label of ["2, Dev", "3, Kit", "4, Gia", "Glasses off!"]) await phone.step(label);
  await doubleTap(phone, "Skip ahead", rate);
  equal(await phone.text(".eyebrow, .review h3"), "Shift 17168, pair 4 | Flawless!");
}

await Promise.all([1, 2, 4, 6].map(rate => withPhone(async phone => {
  for (const check of [nextPair, nextShop, skipAhead]) {
    await check(phone, rate).catch(error => {
      console.error(`${check.name}, slowed by ${rate}: ${error.message}`);
      process.exitCode = 1;
    });
  }
})));

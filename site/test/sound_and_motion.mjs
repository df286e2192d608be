#!/usr/bin/env node
// Checks two things that a page test can't: when the chime sounds, and which way the lever moves.
import assert from "node:assert/strict";
import { withPage } from "./support/chromium.mjs";
import { readSave, writeSave } from "./support/save.mjs";
import {
  click, pause, plot, setSettlingTime, startPracticeWatch, text, timePracticePositions, type,
} from "./support/steps.mjs";

// For each tone, this notes how many milliseconds had passed since the watch was laid down.
function listenForTones() {
  let laidAt = NaN;
  const noteLaying = (event) => {
    if (event.target.textContent === "It’s in place") laidAt = Date.now();
  };
  document.addEventListener("click", noteLaying, { capture: true });

  window.tones = [];
  const { start } = OscillatorNode.prototype;
  OscillatorNode.prototype.start = function (when) {
    window.tones.push(Date.now() - laidAt);
    start.call(this, when);
  };
}

// Saves what a second tab would, if she chose Read it again there.
async function readAgainElsewhere(page) {
  const bench = await readSave(page);
  const { job } = bench.watches[0];
  job.stage = { resting: { ...job.stage.timed, is_again: true } };
  await writeSave(page, bench, { isHeard: true });
}

// How far the lever is from the minus mark as its movement starts, and as it ends.
function leverGapsToMinus() {
  const middle = (part) => {
    const box = part.getBoundingClientRect();
    return box.x + box.width / 2;
  };
  const minus = [...document.querySelectorAll(".picture text")].find((it) => it.textContent === "−");
  const lever = document.querySelector(".picture .lever");
  const [movement] = lever.getAnimations();
  return [0, 0.99].map((share) => {
    movement.currentTime = share * movement.effect.getTiming().duration;
    return Math.abs(middle(lever.querySelector("path")) - middle(minus));
  });
}

await withPage(async (page) => {
  const features = [{ name: "prefers-reduced-motion", value: "no-preference" }];
  await page.send("Emulation.setEmulatedMedia", { features });
  await startPracticeWatch(page);
  await page.run(listenForTones);

  await timePracticePositions(page, 3);
  const tones = await page.run(() => window.tones);
  assert.equal(tones.length, 6, "three countdowns should end in two gongs each");
  assert.ok(tones.every((waited) => waited >= 1000), `it rang too soon: ${tones}`);

  for (const name of ["Read it again", "Type them for me", "Plot it"]) await click(page, name);
  assert.deepEqual(await page.run(() => window.tones), tones, "it rang for Read it again");

  // The page's last tick is now from before the watch had settled, and a second tab opens the form.
  await setSettlingTime(page, 4);
  await pause(4000);
  await readAgainElsewhere(page);
  for (const name of ["Type them for me", "Plot it"]) await click(page, name);
  assert.deepEqual(await page.run(() => window.tones), tones, "it rang for another tab's form");
  await setSettlingTime(page, 1);

  await click(page, "Chime when settled");
  await timePracticePositions(page, 3);
  assert.deepEqual(await page.run(() => window.tones), tones, "it rang with the chime off");

  // Harriet gains, so the advice is to slow her.
  const [first, last] = await page.run(leverGapsToMinus);
  assert.ok(last < first - 3, "the lever should move toward the minus");
});

// A countdown chimes only on its own watch's screen.
await withPage(async (page) => {
  const tones = () => page.run(() => window.tones);
  await click(page, "Time a watch");
  await type(page, "Name", "New");
  await type(page, "Settling time", "3");
  await page.run(listenForTones);
  for (const name of ["Put it on the bench", "It’s fully wound", "It’s in place", "All watches"]) {
    await click(page, name);
  }

  await pause(4000);
  assert.deepEqual(await tones(), [], "it rang on the first screen");
  assert.equal(await text(page, ".watches .badge"), "Unfinished");

  await click(page, "New");
  await pause(500);
  assert.equal(await text(page, ".step h2"), "Read the machine, dial up");
  await plot(page, "1");
  assert.deepEqual(await tones(), [], "it rang for a watch that had already settled");

  await click(page, "It’s in place");
  await plot(page, "2");
  assert.deepEqual((await tones()).map((waited) => waited >= 3000), [true, true]);
});

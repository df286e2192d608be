#!/usr/bin/env node
// Changes the device's clock during a countdown, which a page test can't do.
import assert from "node:assert/strict";
import { withPage } from "./support/chromium.mjs";
import { click } from "./support/steps.mjs";

const settlingMs = 3000;
const roundingMs = 2; // The device's clock counts whole milliseconds, at each end of the wait.

// Restarts the countdown, and returns how long it really takes for the fields to appear.
async function timeCountdown({ afterMs, jumpMs }) {
  const pause = (ms) => new Promise((resolve) => setTimeout(resolve, ms));
  const start = performance.now();
  [...document.querySelectorAll("button")].find((it) => it.textContent.startsWith("Bumped")).click();
  await pause(afterMs);
  const { now } = Date;
  Date.now = () => now() + jumpMs;
  while (!document.querySelector("#rate")) await pause(20);
  return performance.now() - start;
}

// Moves the clock on by an hour, and returns whether the page kept the countdown that it had. While
// a phone is locked, its page is hidden, and that clock is the only one that runs.
async function keepsCountdown({ isLocked }) {
  const pause = (ms) => new Promise((resolve) => setTimeout(resolve, ms));
  const laidAt = () => Object.values(localStorage).join().match(/"since":"(.*?)"/)[1];
  function setVisibility(state) {
    Object.defineProperty(document, "visibilityState", { value: state, configurable: true });
    Object.defineProperty(document, "hidden", { value: state === "hidden", configurable: true });
    document.dispatchEvent(new Event("visibilitychange", { bubbles: true }));
  }

  const before = laidAt();
  if (isLocked) setVisibility("hidden");
  await pause(200);
  const { now } = Date;
  Date.now = () => now() + 3_600_000;
  if (isLocked) setVisibility("visible");
  await pause(1500);
  return laidAt() === before && document.querySelector("#rate") !== null;
}

await withPage(async (page) => {
  for (const name of ["Practice on Hasty Harriet", "It’s fully wound"]) await click(page, name);

  // Winds the watch and lays it down, at a time from which the jump stays within its 2 hours.
  async function layBefore(jumpMs) {
    await click(page, "I’ve wound it again");
    await page.run((aheadMs) => {
      const { now } = Date;
      Date.now = () => now() + aheadMs;
    }, Math.max(0, -jumpMs));
    await click(page, "It’s in place");
  }

  const cutShort = [];
  for (const jumpMs of [-3_600_000, -1000, 1000, 3_600_000]) {
    for (const afterMs of [200, 1200]) {
      await layBefore(jumpMs);
      const waited = await page.run(timeCountdown, { afterMs, jumpMs });
      if (waited < settlingMs - roundingMs) cutShort.push({ afterMs, jumpMs, waited });
    }
  }
  assert.deepEqual(cutShort, [], "it asked for a reading before the watch had settled");

  await layBefore(3_600_000);
  await click(page, "Type them for me");
  assert.ok(await page.run(keepsCountdown, { isLocked: false }), "a settled watch stays settled");
  await layBefore(3_600_000);
  await click(page, "Bumped it? Restart the countdown");
  assert.ok(await page.run(keepsCountdown, { isLocked: true }), "time passes on a locked phone");

  assert.ok(!(await page.run(keepsCountdown, { isLocked: false })), "a second hour ends the form");
  assert.equal(await page.run(() => document.querySelector(".step h2").textContent), "Wind it again");
});

#!/usr/bin/env node
// Changes the device's clock during a countdown, which a page test can't do.
import assert from "node:assert/strict";
import { withPage } from "./support/chromium.mjs";
import { readSave } from "./support/save.mjs";
import { click, count, leap, pause, text, waitFor } from "./support/steps.mjs";

const settlingMs = 3000;
const roundingMs = 2; // The device's clock counts whole milliseconds, at each end of the wait.

// Restarts the countdown, and returns how long it really takes for the fields to appear.
async function timeCountdown(page, { afterMs, leapMs }) {
  const steadyTime = () => page.run(() => performance.now());
  const start = await steadyTime();
  await click(page, "Bumped it? Restart the countdown");
  await pause(afterMs);
  await leap(page, leapMs);
  await waitFor(() => count(page, "#rate"), 1, "no form opened");
  return (await steadyTime()) - start;
}

function setVisibility(state) {
  Object.defineProperty(document, "visibilityState", { value: state, configurable: true });
  Object.defineProperty(document, "hidden", { value: state === "hidden", configurable: true });
  document.dispatchEvent(new Event("visibilitychange", { bubbles: true }));
}

// Moves the clock on by an hour, and returns whether the page kept the countdown that it had. While
// a phone is locked, its page is hidden, and that clock is the only one that runs.
async function keepsCountdown(page, { isLocked }) {
  const laidAt = async () => (await readSave(page)).watches[0].job.stage.resting.since;
  const before = await laidAt();
  if (isLocked) await page.run(setVisibility, "hidden");
  await pause(200);
  await leap(page, 3_600_000);
  if (isLocked) await page.run(setVisibility, "visible");
  await pause(1500);
  return (await laidAt()) === before && (await count(page, "#rate")) === 1;
}

await withPage(async (page) => {
  for (const name of ["Practice on Hasty Harriet", "It’s fully wound"]) await click(page, name);

  // Winds the watch and lays it down, at a time from which the leap stays within its 2 hours.
  async function layBefore(leapMs) {
    await click(page, "I’ve wound it again");
    await leap(page, Math.max(0, -leapMs));
    await click(page, "It’s in place");
  }

  const cutShort = [];
  for (const leapMs of [-3_600_000, -1000, 1000, 3_600_000]) {
    for (const afterMs of [200, 1200]) {
      await layBefore(leapMs);
      const waited = await timeCountdown(page, { afterMs, leapMs });
      if (waited < settlingMs - roundingMs) cutShort.push({ afterMs, leapMs, waited });
    }
  }
  assert.deepEqual(cutShort, [], "it asked for a reading before the watch had settled");

  await layBefore(3_600_000);
  await click(page, "Type them for me");
  assert.ok(await keepsCountdown(page, { isLocked: false }), "a settled watch stays settled");
  await layBefore(3_600_000);
  await click(page, "Bumped it? Restart the countdown");
  assert.ok(await keepsCountdown(page, { isLocked: true }), "time passes on a locked phone");

  assert.ok(!(await keepsCountdown(page, { isLocked: false })), "a second hour ends the form");
  assert.equal(await text(page, ".step h2"), "Wind it again");
});

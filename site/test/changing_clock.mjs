#!/usr/bin/env node
// Changes the device's clock during a countdown, which a page test can't do.
import assert from "node:assert/strict";
import { withPage } from "./support/chromium.mjs";
import { click } from "./support/steps.mjs";

const settlingMs = 3000;
const roundingMs = 2; // The device's clock counts whole milliseconds, at each end of the wait.

// Restarts the countdown, and returns how long it really takes for the fields to appear.
async function timeCountdown({ afterMs, jumpMs }) {
  const pause = (ms) => new Promise((resolve) => setTimeout(resolve, ms));
  const start = performance.now();
  [...document.querySelectorAll("button")].find((it) => it.textContent.startsWith("Bumped")).click();
  await pause(afterMs);
  const { now } = Date;
  Date.now = () => now() + jumpMs;
  while (!document.querySelector("#rate")) await pause(20);
  return performance.now() - start;
}

await withPage(async (page) => {
  const steps = ["Practice on Hasty Harriet", "It’s fully wound", "It’s in place", "Type them for me"];
  for (const name of steps) await click(page, name);

  const cutShort = [];
  for (const jumpMs of [-3_600_000, -1000, 1000, 3_600_000]) {
    for (const afterMs of [200, 1200]) {
      const waited = await page.run(timeCountdown, { afterMs, jumpMs });
      if (waited < settlingMs - roundingMs) cutShort.push({ afterMs, jumpMs, waited });
    }
  }
  assert.deepEqual(cutShort, [], "it asked for a reading before the watch had settled");
});

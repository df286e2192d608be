#!/usr/bin/env node
// Changes the device's clock during a countdown, which a page test can't do.
import assert from "node:assert/strict";
import { withPage } from "./support/chromium.mjs";
import { click } from "./support/steps.mjs";

const settlingMs = 3000;

// Restarts the countdown, and returns how long it really takes for the fields to appear.
async function timeCountdown({ afterMs, jumpMs }) {
  const pause = (ms) => new Promise((resolve) => setTimeout(resolve, ms));
  const start = performance.now();
  [...document.querySelectorAll("button")].find((it) => it.textContent.startsWith("Bumped")).click();
  await pause(afterMs);
  const { now } = Date;
  Date.now = () => now() + jumpMs;
  while (!document.querySelector("#rate")) await pause(20);
  return performance.now() - start;
}

await withPage(async (page) => {
  const steps = ["Practice on Hasty Harriet", "It’s fully wound", "It’s in place", "Type them for me"];
  for (const name of steps) await click(page, name);

  const waited = await page.run(timeCountdown, { afterMs: 200, jumpMs: 3_600_000 });
  assert.ok(waited >= settlingMs, `it asked for a reading after only ${waited} ms`);
});

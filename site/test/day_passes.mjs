#!/usr/bin/env node
// Nearly fills the browser's storage with watches that are running down, and then moves the clock
// on without running its timers, as a device does when it sleeps.
import { withPage } from "./support/chromium.mjs";
import { click } from "./support/steps.mjs";

function type(label, value) {
  const labels = [...document.querySelectorAll("label")];
  const field = labels.find((it) => it.textContent.startsWith(label)).control;
  field.value = value;
  field.dispatchEvent(new Event("input", { bubbles: true }));
}

function saveCopies(size) {
  const key = Object.keys(localStorage).find((it) => it.endsWith("regulating-a-watch"));
  const bench = JSON.parse(localStorage[key]);
  const count = Math.floor(size / JSON.stringify(bench.watches[0]).length);
  const watches = Array.from({ length: count }, (_, at) => ({ ...bench.watches[0], id: count - at }));
  localStorage[key] = JSON.stringify({ ...bench, watches, next_id: count + 1 });
  return count;
}

// Fails unless this many elements come to have the text.
async function waitFor(selector, text, count) {
  for (let tries = 0; tries < 400; tries++) {
    const found = [...document.querySelectorAll(selector)].filter((it) => it.textContent === text);
    if (found.length === count) return;
    await new Promise((resolve) => setTimeout(resolve, 50));
  }
  throw new Error(`"${text}" didn't show ${count} times`);
}

function skipHours(hours) {
  const { now } = Date;
  Date.now = () => now() + hours * 3_600_000;
}

await withPage(async (page) => {
  await click(page, "Time a watch");
  await page.run(type, "Settling time", "1");
  await page.run(() => document.querySelector('dialog [role="switch"]').click());
  for (const name of ["Put it on the bench", "It’s fully wound"]) await click(page, name);
  for (let done = 0; done < 5; done++) {
    await click(page, "It’s in place");
    await page.run(waitFor, "button", "Plot it", 1);
    await page.run(type, "Rate", "1");
    await page.run(type, "Amplitude", "270");
    await click(page, "Plot it");
  }

  const count = await page.run(saveCopies, 4_800_000);
  await page.load(await page.run(() => location.origin));
  for (const [hours, state] of [[0, "Running down"], [24, "Check due"], [4, "Check missed"]]) {
    await page.run(skipHours, hours);
    await page.run(waitFor, ".watches .badge", state, count);
  }
});

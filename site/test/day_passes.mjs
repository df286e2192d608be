#!/usr/bin/env node
// Nearly fills the browser's storage with watches that are running down, and then moves the clock
// on without running its timers, as a device does when it sleeps.
import { withPage } from "./support/chromium.mjs";
import { saveCopies } from "./support/save.mjs";
import { click, leap, texts, timePosition, type, waitFor } from "./support/steps.mjs";

await withPage(async (page) => {
  await click(page, "Time a watch");
  await type(page, "Settling time", "1");
  await page.run(() => document.querySelector('dialog [role="switch"]').click());
  for (const name of ["Put it on the bench", "It’s fully wound"]) await click(page, name);
  for (let done = 0; done < 5; done++) await timePosition(page, "1");

  const count = await saveCopies(page, 4_800_000);
  await page.load(await page.run(() => location.origin));
  for (const [hours, state] of [[0, "Running down"], [24, "Check due"], [4, "Check missed"]]) {
    await leap(page, hours * 3_600_000);
    await waitFor(() => texts(page, ".watches .badge"), Array(count).fill(state), `not all are "${state}"`);
  }
});

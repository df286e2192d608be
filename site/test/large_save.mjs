#!/usr/bin/env node
// Damages one watch, in a small save and in one that nearly fills the browser's real storage.
import assert from "node:assert/strict";
import { withPage } from "./support/chromium.mjs";
import { click, startWatch, timePositions } from "./support/steps.mjs";

// Saves copies of one watch up to this size, with one of them damaged. Returns how many are sound.
function saveCopies(size) {
  const key = Object.keys(localStorage).find((it) => it.endsWith("regulating-a-watch"));
  const bench = JSON.parse(localStorage[key]);
  const watch = bench.watches.at(-1);
  const count = Math.floor(size / JSON.stringify(watch).length);
  const watches = Array.from({ length: count }, (_, at) => ({ ...watch, id: count - at }));
  const saved = JSON.stringify({ ...bench, watches, next_id: count + 1 });
  localStorage[key] = saved.replace(/"amplitude":\d+/, '"amplitude":999');
  return count - 1;
}

const countWatches = () => document.querySelectorAll(".watches a").length;
const isDamageStored = () => /amplitude\W+999/.test(Object.values(localStorage).join());

await withPage(async (page) => {
  await startWatch(page);
  await timePositions(page, 6);
  const url = await page.run(() => location.origin);

  // This waits for the notice, and fails if there's none.
  async function reopenAndAsk() {
    await page.load(url);
    await click(page, "Discard it");
  }

  for (const size of [10_000, 4_800_000]) {
    const sound = await page.run(saveCopies, size);
    await reopenAndAsk();
    await click(page, "Cancel");
    assert.equal(await page.run(countWatches), sound);

    await click(page, "Practice on Sleepy Sam");
    await reopenAndAsk();
    assert.ok(await page.run(isDamageStored), "a save should keep the damaged text");
    await click(page, "Discard");
    await page.run(async () => {
      while (document.querySelector(".damage")) await new Promise((done) => setTimeout(done, 20));
    });
    assert.ok(!(await page.run(isDamageStored)), "discarding should leave no copy behind");
    assert.equal(await page.run(countWatches), sound + 1);
  }
});

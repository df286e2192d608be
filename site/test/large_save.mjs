#!/usr/bin/env node
// Damages one watch, in a small save and in one that nearly fills the browser's real storage.
import assert from "node:assert/strict";
import { withPage } from "./support/chromium.mjs";
import { readSave, saveCopies, writeSave } from "./support/save.mjs";
import { click, count, startPracticeWatch, timePracticePositions, waitFor } from "./support/steps.mjs";

async function damageNewestWatch(page) {
  const bench = await readSave(page);
  const [[, reading]] = bench.watches[0].job.round.readings;
  reading.amplitude = 999;
  await writeSave(page, bench);
}

const isDamageStored = () => /amplitude\W+999/.test(Object.values(localStorage).join());

await withPage(async (page) => {
  await startPracticeWatch(page);
  await timePracticePositions(page, 6);
  const url = await page.run(() => location.origin);

  // This waits for the notice, and fails if there's none.
  async function reopenAndAsk() {
    await page.load(url);
    await click(page, "Discard it");
  }

  for (const size of [10_000, 4_800_000]) {
    const sound = (await saveCopies(page, size)) - 1;
    await damageNewestWatch(page);
    await reopenAndAsk();
    await click(page, "Cancel");
    assert.equal(await count(page, ".watches a"), sound);

    await click(page, "Practice on Sleepy Sam");
    await reopenAndAsk();
    assert.ok(await page.run(isDamageStored), "a save should keep the damaged text");
    await click(page, "Discard");
    await waitFor(() => count(page, ".damage"), 0, "the notice should go");
    assert.ok(!(await page.run(isDamageStored)), "discarding should leave no copy behind");
    assert.equal(await count(page, ".watches a"), sound + 1);
  }
});

#!/usr/bin/env node
// Changes the device's clock while a watch is settling and another screen is showing.
import assert from "node:assert/strict";
import { withPage } from "./support/chromium.mjs";
import { click, leap, pause, plot, skip, text } from "./support/steps.mjs";

const tickMs = 1100; // The page has looked at the clock by then.

// Notes whether the form for a reading is ever drawn, however briefly.
function lookOutForForm() {
  window.sawForm = false;
  const note = (changes) => {
    const added = changes.flatMap((change) => [...change.addedNodes]);
    window.sawForm ||= added.some((node) => node.querySelector?.("#rate"));
  };
  new MutationObserver(note).observe(document.body, { childList: true, subtree: true });
}

await withPage(async (page) => {
  // Lets this many seconds pass, of which only the last is waited out.
  async function wait(seconds) {
    await skip(page, seconds * 1000 - tickMs);
    await pause(tickMs);
  }

  async function open(name) {
    if (await text(page, ".guide")) await click(page, "All watches");
    if (name) await click(page, name);
  }

  // Winds these watches, and then starts their 30 seconds.
  async function lay(...names) {
    for (const name of names) {
      await open(name);
      await click(page, (await text(page, ".guide time")) ? "I’ve wound it again" : "It’s fully wound");
    }
    await skip(page, 120_000); // The clock can then go back a minute, and stay within their hours.
    for (const name of names) {
      await open(name);
      await click(page, "It’s in place");
    }
  }

  // Returns the seconds that its countdown shows, or else its step.
  async function stateOf(name) {
    await open(name);
    await pause(50);
    const timer = await text(page, '[role="timer"]');
    return timer ? Number(timer.split(":")[1]) : text(page, ".step h2");
  }

  for (let count = 0; count < 2; count++) {
    for (const name of ["Time a watch", "Put it on the bench", "All watches"]) await click(page, name);
  }

  for (const screen of [null, "Watch 2"]) {
    await lay("Watch 1");
    await open(screen);
    await wait(5);
    await leap(page, 60_000);
    await pause(tickMs);
    await wait(3.9);
    const left = await stateOf("Watch 1");
    assert.ok(left >= 22 && left <= 26, `it should have started over, but shows ${left}`);
  }

  // Whichever screen shows, however far the clock leaps and however soon she looks, every running
  // countdown starts over. If that's outside its hours, it ends.
  for (const screen of [null, "Watch 2"]) {
    for (const leapMs of [2000, 60_000, -60_000, 3 * 3_600_000]) {
      for (const looksAfterMs of [0, tickMs]) {
        const what = `${screen ?? "All watches"}, a leap of ${leapMs} ms, ${looksAfterMs} ms later`;
        await lay("Watch 1", "Watch 2");
        await page.run(lookOutForForm);
        await open(screen);
        await skip(page, 10_000);
        await leap(page, leapMs);
        await pause(looksAfterMs);
        for (const name of ["Watch 1", "Watch 2"]) {
          const state = await stateOf(name);
          const isRight = leapMs > 3_600_000 ? state === "Wind it again" : state >= 25;
          assert.ok(isRight, `${what}: ${name} shows ${state}`);
        }
        assert.ok(!(await page.run(() => window.sawForm)), `${what}: it asked for a reading`);
      }
    }
  }

  for (const leapMs of [0, 60_000]) {
    await lay("Watch 1");
    await open(null);
    await wait(35);
    await leap(page, leapMs);
    await pause(tickMs);
    assert.equal(await stateOf("Watch 1"), "Read the machine, dial up");
  }

  assert.ok(await page.run(() => window.sawForm));
  await plot(page, "1");
  assert.match(await text(page, ".advice"), /1 of 5 timed/);
});

#!/usr/bin/env node
// Works in two real tabs: one that she leaves and comes Back to, and one whose storage is full.
import assert from "node:assert/strict";
import { withPage } from "./support/chromium.mjs";
import { click, plot, setSettlingTime } from "./support/steps.mjs";

const texts = (selector) => [...document.querySelectorAll(selector)].map((it) => it.textContent);
const fields = () => [...document.querySelectorAll(".step input")].map((it) => it.value);
const hasFailed = () => document.body.textContent.includes("couldn't be saved");

// Fills the bench with copies of its watch, up to this size. Returns how many there are.
function saveCopies(size) {
  const key = Object.keys(localStorage).find((it) => it.endsWith("regulating-a-watch"));
  const bench = JSON.parse(localStorage[key]);
  const count = Math.floor(size / JSON.stringify(bench.watches[0]).length);
  const watches = Array.from({ length: count }, (_, at) => {
    return { ...bench.watches[0], id: count - at, name: `Watch ${count - at}` };
  });
  localStorage[key] = JSON.stringify({ ...bench, watches, next_id: count + 1 });
  return count;
}

function fillStorage() {
  localStorage.filler = "";
  for (let size = 1 << 22; size >= 1; size >>= 1) {
    try {
      localStorage.filler += "x".repeat(size);
    } catch {}
  }
}

// Fails unless `read` comes to give what's expected.
async function expectSoon(page, expected, read, ...args) {
  for (let tries = 0; ; tries++) {
    try {
      return assert.deepEqual(await page.run(read, ...args), expected);
    } catch (error) {
      if (tries === 400) throw error;
      await new Promise((resolve) => setTimeout(resolve, 50));
    }
  }
}

async function time(page, rate) {
  await click(page, "It’s in place");
  await plot(page, rate);
}

await withPage(async (first, openTab) => {
  for (const name of ["Time a watch", "Put it on the bench"]) await click(first, name);
  await setSettlingTime(first, 1);
  await click(first, "It’s fully wound");
  await time(first, "1");
  await click(first, "Fix a typo");
  await first.load("data:text/html,Elsewhere");

  const second = await openTab();
  for (const name of ["Watch 1", "Read it again"]) await click(second, name);
  await plot(second, "12", "280");
  await click(second, "Fix a typo");
  await first.send("Page.bringToFront");
  await first.comeBack();
  await expectSoon(first, ["+12.0", "280"], fields);
  await click(first, "Plot it");
  await expectSoon(first, ["+1.0 270°", "+12.0 280°"], texts, ".logbook .figures");

  const count = await first.run(saveCopies, 4_800_000);
  await first.run(fillStorage);
  await first.reload();
  await expectSoon(second, ["Watch 1"], texts, "h1");
  await time(first, "2");
  await expectSoon(first, true, hasFailed);

  await second.send("Page.bringToFront");
  for (const name of ["All watches", "Remove Watch 2", "Remove"]) await click(second, name);
  await first.send("Page.bringToFront");
  await expectSoon(first, false, hasFailed);
  await first.run(() => localStorage.removeItem("filler"));
  await time(first, "3");
  await first.reload();
  await expectSoon(first, ["+12.0", "+2.0", "+3.0", "–", "–"], texts, ".strip b");
  await expectSoon(second, count - 1, () => document.querySelectorAll(".watches a").length);
});

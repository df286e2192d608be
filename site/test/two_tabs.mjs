#!/usr/bin/env node
// Works in two real tabs: one that she leaves and comes Back to, and one whose storage is full.
import { withPage } from "./support/chromium.mjs";
import { saveCopies } from "./support/save.mjs";
import { click, count, plot, setSettlingTime, texts, timePosition, waitFor } from "./support/steps.mjs";

const fields = () => [...document.querySelectorAll(".step input")].map((it) => it.value);
const hasFailed = () => document.body.textContent.includes("couldn't be saved");

function fillStorage() {
  localStorage.filler = "";
  for (let size = 1 << 22; size >= 1; size >>= 1) {
    try {
      localStorage.filler += "x".repeat(size);
    } catch {}
  }
}

await withPage(async (first, openTab) => {
  for (const name of ["Time a watch", "Put it on the bench"]) await click(first, name);
  await setSettlingTime(first, 1);
  await click(first, "It’s fully wound");
  await timePosition(first, "1");
  await click(first, "Fix a typo");
  await first.load("data:text/html,Elsewhere");

  const second = await openTab();
  for (const name of ["Watch 1", "Read it again"]) await click(second, name);
  await plot(second, "12", "280");
  await click(second, "Fix a typo");
  await first.send("Page.bringToFront");
  await first.comeBack();
  await waitFor(() => first.run(fields), ["+12.0", "280"]);
  await click(first, "Plot it");
  await waitFor(() => texts(first, ".logbook .figures"), ["+1.0 270°", "+12.0 280°"]);

  const copies = await saveCopies(first, 4_800_000);
  await first.run(fillStorage);
  await first.reload();
  await waitFor(() => texts(second, "h1"), ["Watch 1"]);
  await timePosition(first, "2");
  await waitFor(() => first.run(hasFailed), true);

  await second.send("Page.bringToFront");
  for (const name of ["All watches", "Remove Watch 2", "Remove"]) await click(second, name);
  await first.send("Page.bringToFront");
  await waitFor(() => first.run(hasFailed), false);
  await first.run(() => localStorage.removeItem("filler"));
  await timePosition(first, "3");
  await first.reload();
  await waitFor(() => texts(first, ".strip b"), ["+12.0", "+2.0", "+3.0", "–", "–"]);
  await waitFor(() => count(second, ".watches a"), copies - 1);
});

#!/usr/bin/env node
// Times a practice watch, adjusts it, and checks by the pixels on the screen that its dots turn pale.
import assert from "node:assert/strict";
import { withPage } from "./support/chromium.mjs";
import { readSave, writeSave } from "./support/save.mjs";
import { click, startPracticeWatch, timePracticePositions } from "./support/steps.mjs";

const looks = {
  light: { media: "screen", scheme: "light" },
  dark: { media: "screen", scheme: "dark" },
  print: { media: "print", scheme: "light" },
};

// A dot's ink is how far the red, green and blue at its middle are from the panel's.
async function readDots(page, { media, scheme }, selector = ".chart .dot") {
  const features = [
    { name: "prefers-color-scheme", value: scheme },
    { name: "prefers-reduced-motion", value: "reduce" },
  ];
  await page.send("Emulation.setEmulatedMedia", { media, features });
  const { data } = await page.send("Page.captureScreenshot");
  return page.run(async (png, selector) => {
    const bytes = Uint8Array.from(atob(png), (it) => it.charCodeAt(0));
    const picture = await createImageBitmap(new Blob([bytes]));
    const pen = new OffscreenCanvas(picture.width, picture.height).getContext("2d");
    pen.drawImage(picture, 0, 0);
    const colorAt = (x, y) => [...pen.getImageData(x, y, 1, 1).data].slice(0, 3);
    const panel = document.querySelector('[aria-label="Results"]').getBoundingClientRect();
    const blank = colorAt(panel.x + panel.width / 2, panel.y + 6);
    return [...document.querySelectorAll(selector)].map((dot) => {
      const box = dot.getBoundingClientRect();
      const color = colorAt(box.x + box.width / 2, box.y + box.height / 2);
      return { position: dot.dataset.position, ink: color.map((part, i) => part - blank[i]) };
    });
  }, data, selector);
}

const strength = (ink) => Math.hypot(...ink);
const distance = (one, other) => strength(one.map((part, i) => part - other[i]));

function checkColored(look, dots) {
  assert.equal(dots.length, 6);
  for (const [index, { position, ink }] of dots.entries()) {
    assert.ok(strength(ink) > 150, `${look}: the current ${position} dot is faint`);
    for (const other of dots.slice(0, index)) {
      assert.ok(distance(ink, other.ink) > 50, `${look}: ${position} looks like ${other.position}`);
    }
  }
}

function checkPale(look, before, [fresh, ...earlier]) {
  assert.deepEqual(fresh, before[0], `${look}: the new round's dot isn't in full color`);
  assert.deepEqual(earlier.map((it) => it.position), before.map((it) => it.position));
  for (const [index, { position, ink }] of earlier.entries()) {
    const share = strength(ink) / strength(before[index].ink);
    const dot = `${look}: the earlier ${position} dot`;
    assert.ok(0.2 < share && share < 0.5, `${dot} has ${Math.round(share * 100)}% of its color`);

    // Brought back to full strength, it's nearer to its own position's color than to any other.
    const restored = ink.map((part) => part / share);
    const [nearest] = before.toSorted((a, b) => distance(a.ink, restored) - distance(b.ink, restored));
    assert.equal(nearest.position, position, `${dot} has the hue of ${nearest.position}`);
  }
}

// Gives each saved reading a next-day twin.
async function repeatTheNextDay(page) {
  const bench = await readSave(page);
  const { earlier, round } = bench.watches[0].job;
  for (const each of [...earlier, round]) {
    each.limits.checks_next_day = true;
    each.next_day_readings = each.readings;
  }
  await writeSave(page, bench);
}

await withPage(async (page) => {
  await startPracticeWatch(page);
  await timePracticePositions(page, 6);
  const before = {};
  for (const look in looks) {
    before[look] = await readDots(page, looks[look]);
    checkColored(look, before[look]);
  }

  await click(page, "Record an adjustment");
  await page.run(() => document.querySelector('dialog [type="checkbox"]').click());
  await click(page, "Start round 2");
  await click(page, "It’s fully wound");
  await timePracticePositions(page, 1);
  for (const look in looks) checkPale(look, before[look], await readDots(page, looks[look]));

  await repeatTheNextDay(page);
  await page.reload();
  await click(page, "Chime when settled"); // This waits for the page.
  for (const look in looks) {
    const dots = await readDots(page, looks[look], ".dot:not(.diamond)");
    checkPale(look, before[look], dots);
    assert.deepEqual(await readDots(page, looks[look], ".diamond"), dots, `${look}: a diamond's color is off`);
  }
});

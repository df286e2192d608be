#!/usr/bin/env node
// Takes every way from one screen to another, at each kind of address that the page can have. None
// may load the page afresh, since that would drop whatever couldn't be saved.
import assert from "node:assert/strict";
import { withPage } from "./support/chromium.mjs";
import { click, text, waitFor } from "./support/steps.mjs";

const addresses = ["/", "/index.html", "/a/folder/", "/a/folder/index.html", "/index.html?a=b#c"];

await withPage(async (page) => {
  await click(page, "Time a watch");
  const origin = await page.run(() => location.origin);

  // Makes a move, and fails unless it leads to another screen of the same loaded page.
  async function move(what, step) {
    const before = await text(page, "h1");
    const hasMoved = async () => ![before, undefined].includes(await text(page, "h1"));
    await step();
    await waitFor(hasMoved, true, `${what} led nowhere`);
    assert.ok(await page.run(() => window.isSameLoad), `${what} loaded the page afresh`);
  }

  async function followEachLink(address) {
    const links = await page.run(() => [...document.links].map((it) => it.ariaLabel ?? it.text));
    assert.ok(links.length > 0);
    for (const [index, name] of links.entries()) {
      await move(`${name} at ${address}`, () => page.run((at) => document.links[at].click(), index));
      await move(`Back from ${name} at ${address}`, () => page.run(() => history.back()));
    }
  }

  for (const address of addresses) {
    await page.load(origin + address);
    await click(page, "Time a watch");
    await page.run(() => (window.isSameLoad = true));
    await move(`a new watch at ${address}`, () => click(page, "Put it on the bench"));
    await followEachLink(address);
    await move(`Back at ${address}`, () => page.run(() => history.back()));
    await followEachLink(address);
  }
});

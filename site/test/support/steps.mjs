// What a repairer does and sees on the page, for the scripts to share.
import assert from "node:assert/strict";

const patienceMs = 30_000;

export const pause = (ms) => new Promise((resolve) => setTimeout(resolve, ms));

// Fails unless `read` comes to give what's expected. It may throw while a page is still loading.
export async function waitFor(read, expected, message) {
  const end = performance.now() + patienceMs;
  while (true) {
    try {
      return assert.deepEqual(await read(), expected, message);
    } catch (error) {
      if (performance.now() > end) throw error;
      await pause(20);
    }
  }
}

export function texts(page, selector) {
  return page.run((it) => [...document.querySelectorAll(it)].map((found) => found.textContent), selector);
}

export const text = async (page, selector) => (await texts(page, selector))[0];

export const count = async (page, selector) => (await texts(page, selector)).length;

// Waits for the button or link to be there and enabled.
export function click(page, name) {
  function tryToClick(name) {
    const button = [...document.querySelectorAll("button:enabled, a")].find(
      (it) => (it.ariaLabel ?? it.textContent.trim()) === name,
    );
    button?.click();
    return button !== undefined;
  }
  return waitFor(() => page.run(tryToClick, name), true, `there's no button or link named "${name}"`);
}

// Waits for the field whose label begins so.
export function type(page, label, value) {
  function tryToType(label, value) {
    const labels = [...document.querySelectorAll("label")];
    const field = labels.find((it) => it.textContent.startsWith(label))?.control;
    if (!field) return false;
    field.value = value;
    field.dispatchEvent(new Event("input", { bubbles: true }));
    return true;
  }
  return waitFor(() => page.run(tryToType, label, value), true, `there's no field for "${label}"`);
}

export async function plot(page, rate, amplitude = "270") {
  await type(page, "Rate", rate);
  await type(page, "Amplitude", amplitude);
  await click(page, "Plot it");
}

export async function timePosition(page, rate) {
  await click(page, "It’s in place");
  await plot(page, rate);
}

export async function timePracticePositions(page, positions) {
  for (let done = 0; done < positions; done++) {
    for (const name of ["It’s in place", "Type them for me", "Plot it"]) await click(page, name);
  }
}

// `choices` are other buttons to click while the limits are open.
export async function setSettlingTime(page, seconds, choices = []) {
  for (const name of ["Limits", ...choices]) await click(page, name);
  await type(page, "Settling time", seconds);
  await click(page, "Save");
}

// Winds a practice watch that has all six positions, and a second's wait in each.
export async function startPracticeWatch(page) {
  await click(page, "Practice on Hasty Harriet");
  await setSettlingTime(page, 1, ["Fine"]);
  await click(page, "It’s fully wound");
}

// Sets the device's clock forward, or back, while no time really passes.
export function leap(page, ms) {
  return page.run((ms) => {
    const { now } = Date;
    Date.now = () => now() + ms;
  }, ms);
}

// Lets time really pass, as far as the page can tell, by moving both of its clocks at once.
export function skip(page, ms) {
  return page.run((ms) => {
    const [date, steady] = [Date.now, performance.now.bind(performance)];
    Date.now = () => date() + ms;
    performance.now = () => steady() + ms;
  }, ms);
}

// What a repairer does on the page, for the scripts to share.

// Waits for the button or link to be there and enabled.
export function click(page, name) {
  return page.run(async (name) => {
    for (let tries = 0; tries < 600; tries++) {
      const button = [...document.querySelectorAll("button:enabled, a")].find(
        (it) => (it.ariaLabel ?? it.textContent.trim()) === name,
      );
      if (button) return button.click();
      await new Promise((resolve) => setTimeout(resolve, 50));
    }
    throw new Error(`there's no button or link named "${name}"`);
  }, name);
}

export async function timePositions(page, count) {
  for (let done = 0; done < count; done++) {
    for (const name of ["It’s in place", "Type them for me", "Plot it"]) await click(page, name);
  }
}

// Waits for the form, and plots these numbers.
export async function plot(page, rate, amplitude = "270") {
  await click(page, "Change the sign");
  await page.run((typed) => {
    for (const [id, value] of Object.entries(typed)) {
      const field = Object.assign(document.getElementById(id), { value });
      field.dispatchEvent(new Event("input", { bubbles: true }));
    }
  }, { rate, amplitude });
  await click(page, "Plot it");
}

// `choices` are other buttons to click while the limits are open.
export async function setSettlingTime(page, seconds, choices = []) {
  for (const name of ["Limits", ...choices]) await click(page, name);
  await page.run((seconds) => {
    const labels = [...document.querySelectorAll("label")];
    const field = labels.find((it) => it.textContent.startsWith("Settling time")).control;
    field.value = seconds;
    field.dispatchEvent(new Event("input", { bubbles: true }));
  }, seconds);
  await click(page, "Save");
}

// Winds a practice watch that has all six positions, and a second's wait in each.
export async function startWatch(page) {
  await click(page, "Practice on Hasty Harriet");
  await setSettlingTime(page, 1, ["Fine"]);
  await click(page, "It’s fully wound");
}

// Sets the device's clock forward, or back, while no time really passes.
export function leap(page, ms) {
  return page.run((ms) => {
    const { now } = Date;
    Date.now = () => now() + ms;
  }, ms);
}

// Lets time really pass, as far as the page can tell, by moving both of its clocks at once.
export function skip(page, ms) {
  return page.run((ms) => {
    const [date, steady] = [Date.now, performance.now.bind(performance)];
    Date.now = () => date() + ms;
    performance.now = () => steady() + ms;
  }, ms);
}

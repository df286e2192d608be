// Reads and writes the page's save behind its back.

// The page's storage puts a prefix of its own on the key.
function findKey(page) {
  return page.run(() => Object.keys(localStorage).find((it) => it.endsWith("regulating-a-watch")));
}

export async function readSave(page) {
  return JSON.parse(await page.run((key) => localStorage[key], await findKey(page)));
}

// With `isHeard`, the page hears of it as it would of another tab's save.
export async function writeSave(page, bench, { isHeard = false } = {}) {
  function write(key, newValue, isHeard) {
    localStorage[key] = newValue;
    if (isHeard) dispatchEvent(new StorageEvent("storage", { key, newValue, storageArea: localStorage }));
  }
  await page.run(write, await findKey(page), JSON.stringify(bench), isHeard);
}

// Fills the bench with copies of its oldest watch, up to this size. Returns how many there are.
export async function saveCopies(page, size) {
  const bench = await readSave(page);
  const watch = bench.watches.at(-1);
  const count = Math.floor(size / JSON.stringify(watch).length);
  const watches = Array.from({ length: count }, (_, at) => {
    return { ...watch, id: count - at, name: `Watch ${count - at}` };
  });
  await writeSave(page, { ...bench, watches, next_id: count + 1 });
  return count;
}

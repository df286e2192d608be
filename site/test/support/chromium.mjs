// Serves the built site and drives it in Chromium, for what a page test can't do, such as changing
// the clock, filling real storage, going Back to a frozen tab, or checking pixels and sound.
import { spawn } from "node:child_process";
import { EventEmitter, once } from "node:events";
import { mkdtemp, readFile, rm } from "node:fs/promises";
import { createServer } from "node:http";
import { tmpdir } from "node:os";
import { extname, join } from "node:path";

const timeLimitMs = 180_000;
const contentTypes = { ".html": "text/html", ".css": "text/css", ".js": "text/javascript" };

// The site is served both at the top and in /a/folder/.
async function serve(folder) {
  const server = createServer(async (request, response) => {
    const { pathname } = new URL(request.url, "http://127.0.0.1");
    const path = pathname.replace(/^\/a\/folder\//, "/");
    const file = join(folder, path === "/" ? "index.html" : path);
    const body = await readFile(file).catch(() => null);
    const type = contentTypes[extname(file)] ?? "application/octet-stream";
    response.writeHead(body ? 200 : 404, { "content-type": type }).end(body);
  });
  await once(server.listen(0, "127.0.0.1"), "listening");
  return server;
}

// Speaks to DevTools. Each message is JSON that ends in a zero byte.
function connect(browser) {
  const heard = new EventEmitter(); // A reply goes by its id, and an event by its tab and its name.
  const closed = once(browser, "close").then(() => ({ error: { message: "Chromium has ended" } }));
  let unread = "";
  let lastId = 0;
  browser.stdio[3].on("error", () => {}); // The command that was being written fails by `closed`.
  browser.stdio[4].setEncoding("utf8").on("data", (text) => {
    const messages = (unread + text).split("\0");
    unread = messages.pop();
    for (const message of messages.map((json) => JSON.parse(json))) {
      heard.emit(message.id ?? `${message.sessionId} ${message.method}`, message);
    }
  });

  async function hear(key, method) {
    const { result, error } = await Promise.race([once(heard, key).then(([it]) => it), closed]);
    if (error) throw new Error(`${method}: ${error.message}`);
    return result;
  }

  function command(method, params, sessionId) {
    const id = ++lastId;
    browser.stdio[3].write(JSON.stringify({ id, method, params, sessionId }) + "\0");
    return hear(id, method);
  }

  return { command, nextEvent: (method, sessionId) => hear(`${sessionId} ${method}`, method) };
}

async function openPage({ command, nextEvent }, url) {
  const { targetId } = await command("Target.createTarget", { url: "about:blank" });
  const { sessionId } = await command("Target.attachToTarget", { targetId, flatten: true });
  const send = (method, params) => command(method, params, sessionId);

  // Runs a function in the page, where it can use only its arguments.
  async function run(code, ...args) {
    const { result, exceptionDetails } = await send("Runtime.evaluate", {
      expression: `(${code})(...${JSON.stringify(args)})`,
      awaitPromise: true,
      returnByValue: true,
    });
    if (exceptionDetails) throw new Error(result.description);
    return result.value;
  }

  // Chromium may answer before the tab has left its document, where the next step would then run.
  async function leaveBy(method, params) {
    await Promise.all([nextEvent("Page.frameNavigated", sessionId), send(method, params)]);
  }
  const load = (url) => leaveBy("Page.navigate", { url });
  const reload = () => leaveBy("Page.reload");

  // Goes Back to another document. A script that did so could be gone before it had answered.
  async function comeBack() {
    const { entries, currentIndex } = await send("Page.getNavigationHistory");
    await leaveBy("Page.navigateToHistoryEntry", { entryId: entries[currentIndex - 1].id });
  }

  const screen = { width: 1280, height: 1200, deviceScaleFactor: 1, mobile: false };
  await send("Emulation.setDeviceMetricsOverride", screen);
  await send("Page.enable");
  await load(url);
  return { send, run, load, reload, comeBack };
}

// `check` gets the page, and a function that opens it in another tab.
export async function withPage(check) {
  const server = await serve(process.env.SITE);
  const profile = await mkdtemp(join(tmpdir(), "regulating-"));
  const flags = ["--headless", "--remote-debugging-pipe", `--user-data-dir=${profile}`];

  // Root can't have Chromium's sandbox. Anyone else keeps it.
  if (process.getuid() === 0) flags.push("--no-sandbox");

  const browser = spawn(process.env.CHROME_PATH || process.env.CHROME || "chromium", flags, {
    stdio: ["ignore", "ignore", "ignore", "pipe", "pipe"],
    timeout: timeLimitMs,
  });
  const closed = once(browser, "close");
  try {
    const devTools = connect(browser);
    const openTab = () => openPage(devTools, `http://127.0.0.1:${server.address().port}/`);
    await check(await openTab(), openTab);
  } finally {
    browser.kill();
    server.close();
    await closed;
    await rm(profile, { recursive: true, force: true, maxRetries: 10 });
  }
}

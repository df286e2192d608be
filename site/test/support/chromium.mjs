// Shows the built site in Chromium, for checks of its pixels, which a page test can't read.
import { spawn } from "node:child_process";
import { once } from "node:events";
import { mkdtemp, readFile, rm } from "node:fs/promises";
import { createServer } from "node:http";
import { tmpdir } from "node:os";
import { extname, join } from "node:path";

const timeLimitMs = 180_000;
const contentTypes = { ".html": "text/html", ".css": "text/css", ".js": "text/javascript" };

// The site is served both at the top and in /a/folder/.
async function serve(folder) {
  const server = createServer(async (request, response) => {
    const { pathname } = new URL(request.url, "http://127.0.0.1");
    const path = pathname.replace(/^\/a\/folder\//, "/");
    const file = join(folder, path === "/" ? "index.html" : path);
    const body = await readFile(file).catch(() => null);
    const type = contentTypes[extname(file)] ?? "application/octet-stream";
    response.writeHead(body ? 200 : 404, { "content-type": type }).end(body);
  });
  await once(server.listen(0, "127.0.0.1"), "listening");
  return server;
}

// Returns a function that sends a DevTools command. Each message is JSON that ends in a zero byte.
function connect(browser) {
  const waiting = new Map();
  const closed = once(browser, "close").then(() => ({ error: { message: "Chromium has ended" } }));
  let unread = "";
  browser.stdio[3].on("error", () => {}); // The command that was being written fails by `closed`.
  browser.stdio[4].setEncoding("utf8").on("data", (text) => {
    const messages = (unread + text).split("\0");
    unread = messages.pop();
    for (const reply of messages.map((json) => JSON.parse(json))) waiting.get(reply.id)?.(reply);
  });

  return async (method, params, sessionId) => {
    const id = waiting.size + 1;
    const reply = new Promise((resolve) => waiting.set(id, resolve));
    browser.stdio[3].write(JSON.stringify({ id, method, params, sessionId }) + "\0");
    const { result, error } = await Promise.race([reply, closed]);
    if (error) throw new Error(`${method}: ${error.message}`);
    return result;
  };
}

async function openPage(command, url) {
  const { targetId } = await command("Target.createTarget", { url: "about:blank" });
  const { sessionId } = await command("Target.attachToTarget", { targetId, flatten: true });
  const send = (method, params) => command(method, params, sessionId);

  // Runs a function in the page, where it can use only its arguments.
  async function run(code, ...args) {
    const { result, exceptionDetails } = await send("Runtime.evaluate", {
      expression: `(${code})(...${JSON.stringify(args)})`,
      awaitPromise: true,
      returnByValue: true,
    });
    if (exceptionDetails) throw new Error(result.description);
    return result.value;
  }

  const screen = { width: 1280, height: 1200, deviceScaleFactor: 1, mobile: false };
  await send("Emulation.setDeviceMetricsOverride", screen);
  await send("Page.navigate", { url });
  return { send, run };
}

// `check` gets the page, and a function that opens it in another tab.
export async function withPage(check) {
  const server = await serve(process.env.SITE);
  const profile = await mkdtemp(join(tmpdir(), "regulating-"));
  const flags = ["--headless", "--remote-debugging-pipe", `--user-data-dir=${profile}`];

  // Root can't have Chromium's sandbox. Anyone else keeps it.
  if (process.getuid() === 0) flags.push("--no-sandbox");

  const browser = spawn(process.env.CHROME_PATH || process.env.CHROME || "chromium", flags, {
    stdio: ["ignore", "ignore", "ignore", "pipe", "pipe"],
    timeout: timeLimitMs,
  });
  const closed = once(browser, "close");
  try {
    const command = connect(browser);
    const openTab = () => openPage(command, `http://127.0.0.1:${server.address().port}/`);
    await check(await openTab(), openTab);
  } finally {
    browser.kill();
    server.close();
    await closed;
    await rm(profile, { recursive: true, force: true, maxRetries: 10 });
  }
}

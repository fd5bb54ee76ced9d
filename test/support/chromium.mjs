// Opens the built page in Chromium, for what a page test can't do: force colors, and read pixels.
import { spawn } from "node:child_process";
import { once } from "node:events";
import { mkdtempSync, readFile } from "node:fs";
import { rm } from "node:fs/promises";
import { createServer } from "node:http";
import { tmpdir } from "node:os";
import { join } from "node:path";

function serveSite() {
  return createServer((request, response) => {
    const path = request.url === "/" ? "/index.html" : request.url;
    readFile(join(process.env.SITE, path), (error, body) => {
      const type = path.endsWith(".js") ? "text/javascript" : "text/html";
      response.writeHead(error ? 404 : 200, { "content-type": type }).end(body);
    });
  }).listen(0, "127.0.0.1");
}

// Speaks the DevTools protocol, whose messages each end with a zero byte.
function connect(browser) {
  const waiting = new Map();
  let unread = "";
  browser.stdio[4].setEncoding("utf8").on("data", (text) => {
    const messages = (unread + text).split("\0");
    unread = messages.pop();
    for (const message of messages.map((it) => JSON.parse(it))) waiting.get(message.id)?.(message);
  });

  return (method, params, sessionId) => new Promise((resolve, reject) => {
    const id = waiting.size + 1;
    waiting.set(id, ({ error, result }) => error ? reject(new Error(error.message)) : resolve(result));
    browser.stdio[3].write(JSON.stringify({ id, method, params, sessionId }) + "\0");
  });
}

export async function withPage(use) {
  const server = serveSite();
  const profile = mkdtempSync(join(tmpdir(), "chromium-"));

  // Chromium won't start as root with its sandbox on.
  const flags = ["--headless", "--remote-debugging-pipe", `--user-data-dir=${profile}`];
  if (process.getuid() === 0) flags.push("--no-sandbox");
  const browser = spawn(process.env.CHROME ?? process.env.CHROME_PATH ?? "chromium", flags, {
    stdio: ["ignore", "ignore", "ignore", "pipe", "pipe"],
    timeout: 300_000,
  });
  const exited = once(browser, "exit");
  const call = connect(browser);

  async function run() {
    const { targetId } = await call("Target.createTarget", { url: "about:blank" });
    const { sessionId } = await call("Target.attachToTarget", { targetId, flatten: true });
    const send = (method, params) => call(method, params, sessionId);

    // Runs a function in the page.
    async function evaluate(code, ...args) {
      const expression = `(${code})(...${JSON.stringify(args)})`;
      const reply = await send("Runtime.evaluate", { expression, awaitPromise: true, returnByValue: true });
      if (reply.exceptionDetails) throw new Error(reply.exceptionDetails.exception.description);
      return reply.result.value;
    }

    async function waitFor(selector) {
      while (!await evaluate((it) => document.querySelector(it) !== null, selector)) {
        await new Promise((resolve) => setTimeout(resolve, 50));
      }
    }

    async function click(selector) {
      await waitFor(selector);
      await evaluate((it) => document.querySelector(it).click(), selector);
    }

    // The window is tall enough for the whole page.
    const size = { width: 1280, height: 3600, deviceScaleFactor: 2, mobile: false };
    await send("Emulation.setDeviceMetricsOverride", size);
    await send("Page.navigate", { url: `http://127.0.0.1:${server.address().port}/` });
    await waitFor(".dot");
    await use({ send, evaluate, waitFor, click });
  }

  try {
    await Promise.race([run(), exited.then(() => { throw new Error("Chromium stopped"); })]);
  } finally {
    if (browser.exitCode === null && !browser.killed) call("Browser.close");
    await exited;
    server.close();
    await rm(profile, { recursive: true, force: true, maxRetries: 10 });
  }
}

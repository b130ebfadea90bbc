// Drives the built site in Chromium, for what a page test has no step for.
import { spawn } from "node:child_process";
import { once } from "node:events";
import { mkdtempSync, readFile, rmSync } from "node:fs";
import { createServer } from "node:http";
import { tmpdir } from "node:os";
import { extname, join } from "node:path";

const contentTypes = { ".html": "text/html", ".js": "text/javascript", ".css": "text/css" };

function serveSite(request, response) {
  const { pathname } = new URL(request.url, "http://site");
  const file = join(process.env.SITE, pathname === "/" ? "index.html" : pathname);
  readFile(file, (error, body) => {
    response.writeHead(error ? 404 : 200, { "content-type": contentTypes[extname(file)] ?? "" });
    response.end(body);
  });
}

// Gives a function that sends a command of the DevTools protocol, and awaits its result.
function connect(browser) {
  const waiting = new Map();
  let unread = "";
  browser.stdio[4].setEncoding("utf8").on("data", text => {
    const messages = (unread + text).split("\0");
    unread = messages.pop();
    for (const reply of messages.map(message => JSON.parse(message))) waiting.get(reply.id)?.(reply);
  });

  return async (method, params, sessionId) => {
    const id = waiting.size + 1;
    browser.stdio[3].write(JSON.stringify({ id, method, params, sessionId }) + "\0");
    const { result, error } = await new Promise(resolve => waiting.set(id, resolve));
    if (error) throw new Error(`${method}: ${error.message}`);
    return result;
  };
}

async function openTab(command, origin) {
  const { targetId } = await command("Target.createTarget", { url: "about:blank" });
  const { sessionId } = await command("Target.attachToTarget", { targetId, flatten: true });
  const send = (method, params) => command(method, params, sessionId);

  // Calls a function in the page, and then lets the page draw what it changed.
  async function run(code, ...values) {
    const expression = `(async () => {
      const result = await (${code})(...${JSON.stringify(values)});
      for (let i = 0; i < 3; i++) await new Promise(requestAnimationFrame);
      return result;
    })()`;
    const reply = await send("Runtime.evaluate", { expression, awaitPromise: true, returnByValue: true });
    if (reply.exceptionDetails) throw new Error(reply.exceptionDetails.exception.description);
    return reply.result.value;
  }

  async function visit(address) {
    await send("Page.navigate", { url: origin + address });
    await run(async () => {
      while (!document.querySelector("main")) await new Promise(requestAnimationFrame);
    });
  }

  // The screen's pixels in a box, as rows of [red, green, blue].
  async function pixels({ x, y, width, height }) {
    const { data } = await send("Page.captureScreenshot");
    return run(async (png, ...box) => {
      const bytes = Uint8Array.from(atob(png), letter => letter.charCodeAt(0));
      const picture = await createImageBitmap(new Blob([bytes]), ...box);
      const pen = new OffscreenCanvas(picture.width, picture.height).getContext("2d");
      pen.drawImage(picture, 0, 0);
      return Array.from({ length: picture.height }, (_, y) => {
        const row = pen.getImageData(0, y, picture.width, 1).data;
        return Array.from({ length: picture.width }, (_, x) => [...row.slice(4 * x, 4 * x + 3)]);
      });
    }, data, ...[x, y, width, height].map(Math.round));
  }

  const click = selector => run(found => document.querySelector(found).click(), selector);
  const boxes = selector =>
    run(all => [...document.querySelectorAll(all)].map(it => it.getBoundingClientRect().toJSON()), selector);
  return { send, run, visit, pixels, click, boxes };
}

// Takes the steps in a browser that has nothing saved.
export async function withTab(steps) {
  const server = createServer(serveSite).listen(0, "127.0.0.1");
  await once(server, "listening");
  const profile = mkdtempSync(join(tmpdir(), "mirage-"));
  const flags = ["--headless", "--remote-debugging-pipe", `--user-data-dir=${profile}`];

  // This goes by the same setting as stet's own page tests.
  if (process.env.STET_NO_BROWSER_SANDBOX === "1") flags.push("--no-sandbox");
  const stdio = ["ignore", "ignore", "ignore", "pipe", "pipe"];
  const browser = spawn(process.env.CHROME_PATH ?? "chromium", flags, { stdio, timeout: 300_000 });
  const closed = once(browser, "close").then(() => server.close());
  const command = connect(browser);
  try {
    await steps(await openTab(command, `http://127.0.0.1:${server.address().port}`));
  } finally {
    await Promise.race([command("Browser.close"), closed]);
    await closed;
    rmSync(profile, { recursive: true, force: true, maxRetries: 5 });
  }
}

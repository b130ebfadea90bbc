// Drives the built site in Chromium, for what a page test has no step for.
import { spawn } from "node:child_process";
import { once } from "node:events";
import { mkdtempSync, readFile, rmSync } from "node:fs";
import { createServer } from "node:http";
import { tmpdir } from "node:os";
import { extname, join } from "node:path";

const contentTypes = { ".html": "text/html", ".js": "text/javascript", ".css": "text/css" };

function serveSite(request, response) {
  const { pathname } = new URL(request.url, "http://site");
  const file = join(process.env.SITE, pathname === "/" ? "index.html" : pathname);
  readFile(file, (error, body) => {
    response.writeHead(error ? 404 : 200, { "content-type": contentTypes[extname(file)] ?? "" });
    response.end(body);
  });
}

// Gives a function that sends a command of the DevTools protocol, and awaits its result.
function connect(browser) {
  const waiting = new Map();
  let unread = "";
  browser.stdio[4].setEncoding("utf8").on("data", text => {
    const messages = (unread + text).split("\0");
    unread = messages.pop();
    for (const reply of messages.map(message => JSON.parse(message))) waiting.get(reply.id)?.(reply);
  });

  return async (method, params, sessionId) => {
    const id = waiting.size + 1;
    browser.stdio[3].write(JSON.stringify({ id, method, params, sessionId }) + "\0");
    const { result, error } = await new Promise(resolve => waiting.set(id, resolve));
    if (error) throw new Error(`${method}: ${error.message}`);
    return result;
  };
}

async function openTab(command, origin) {
  const { targetId } = await command("Target.createTarget", { url: "about:blank" });
  const { sessionId } = await command("Target.attachToTarget", { targetId, flatten: true });
  const send = (method, params) => command(method, params, sessionId);

  // Calls a function in the page, and then lets the page draw what it changed.
  async function run(code, ...values) {
    const expression = `(async () => {
      const result = await (${code})(...${JSON.stringify(values)});
      for (let i = 0; i < 3; i++) await new Promise(requestAnimationFrame);
      return result;
    })()`;
    const reply = await send("Runtime.evaluate", { expression, awaitPromise: true, returnByValue: true });
    if (reply.exceptionDetails) throw new Error(reply.exceptionDetails.exception.description);
    return reply.result.value;
  }

  async function visit(address) {
    await send("Page.navigate", { url: origin + address });
    await run(async () => {
      while (!document.querySelector("main")) await new Promise(requestAnimationFrame);
    });
  }

  // Gives a function from a box to the pixels that were in it, as rows of [red, green, blue].
  async function screenshot() {
    const { data } = await send("Page.captureScreenshot");
    const [columns, decoded] = await run(async png => {
      const picture = await createImageBitmap(new Blob([Uint8Array.from(atob(png), it => it.charCodeAt(0))]));
      const pen = new OffscreenCanvas(picture.width, picture.height).getContext("2d");
      pen.drawImage(picture, 0, 0);
      const pixels = pen.getImageData(0, 0, picture.width, picture.height).data;
      return [picture.width, new Uint8Array(pixels).toBase64()];
    }, data);

    const bytes = Buffer.from(decoded, "base64");
    const colorAt = (x, y) => [0, 1, 2].map(part => bytes.readUInt8(4 * (y * columns + x) + part));
    const span = (from, size) => Array.from({ length: Math.round(size) }, (_, i) => Math.round(from) + i);
    return box => span(box.y, box.height).map(y => span(box.x, box.width).map(x => colorAt(x, y)));
  }

  const click = selector => run(found => document.querySelector(found).click(), selector);
  const boxes = selector =>
    run(all => [...document.querySelectorAll(all)].map(it => it.getBoundingClientRect().toJSON()), selector);
  return { send, run, visit, screenshot, click, boxes };
}

// Takes the steps in a browser that has nothing saved.
export async function withTab(steps) {
  const server = createServer(serveSite).listen(0, "127.0.0.1");
  await once(server, "listening");
  const profile = mkdtempSync(join(tmpdir(), "mirage-"));
  const flags = ["--headless", "--remote-debugging-pipe", `--user-data-dir=${profile}`];

  // This goes by the same setting as stet's own page tests.
  if (process.env.STET_NO_BROWSER_SANDBOX === "1") flags.push("--no-sandbox");
  const stdio = ["ignore", "ignore", "ignore", "pipe", "pipe"];
  const browser = spawn(process.env.CHROME_PATH ?? "chromium", flags, { stdio, timeout: 300_000 });
  const closed = once(browser, "close").then(() => server.close());
  const command = connect(browser);
  try {
    await steps(await openTab(command, `http://127.0.0.1:${server.address().port}`));
  } finally {
    await Promise.race([command("Browser.close"), closed]);
    await closed;
    rmSync(profile, { recursive: true, force: true, maxRetries: 5 });
  }
}

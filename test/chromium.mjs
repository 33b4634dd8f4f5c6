// Opens the built site in Chromium, for what a page test can't set or see: the size of the browser's
// text, storage that's blocked, and colours.
import { spawn } from "node:child_process";
import { mkdtempSync, readFileSync, rmSync } from "node:fs";
import { createServer } from "node:http";
import { tmpdir } from "node:os";
import { extname, join } from "node:path";

const types = { ".html": "text/html", ".js": "text/javascript", ".svg": "image/svg+xml" };

function serveSite(request, response) {
  const file = join(process.env.SITE, request.url === "/" ? "index.html" : request.url);
  try {
    const body = readFileSync(file);
    response.writeHead(200, { "content-type": types[extname(file)] ?? "text/plain" }).end(body);
  } catch {
    response.writeHead(404).end();
  }
}

// Returns a function that sends a command of the DevTools protocol, and waits for its answer.
function connect(browser) {
  const waiting = [];
  let unread = "";
  browser.stdio[4].setEncoding("utf8").on("data", text => {
    const messages = (unread + text).split("\0");
    unread = messages.pop();
    for (const message of messages.map(it => JSON.parse(it))) waiting[message.id]?.(message);
  });

  return async (method, params, sessionId) => {
    browser.stdio[3].write(JSON.stringify({ id: waiting.length, method, params, sessionId }) + "\0");
    const { result, error } = await new Promise(answer => waiting.push(answer));
    if (error) throw new Error(`${method}: ${error.message}`);
    return result;
  };
}

// Calls `use` with a function that runs a function in the page. `setUp` runs before the page does.
export async function withPhone({ width, height, percent, setUp = () => {} }, use) {
  const server = createServer(serveSite);
  await new Promise(ready => server.listen(0, "127.0.0.1", ready));
  const profile = mkdtempSync(join(tmpdir(), "phone-"));
  const flags = ["--headless", "--remote-debugging-pipe", `--user-data-dir=${profile}`];

  // Chromium won't start as root with its own sandbox.
  if (process.getuid?.() === 0) flags.push("--no-sandbox");
  const browser = spawn(process.env.CHROME_PATH ?? "chromium", flags, {
    stdio: ["ignore", "ignore", "ignore", "pipe", "pipe"],
    timeout: 300_000,
  });
  const ended = new Promise(done => browser.on("exit", done));
  const send = connect(browser);

  async function visit() {
    const { targetId } = await send("Target.createTarget", { url: "about:blank" });
    const { sessionId } = await send("Target.attachToTarget", { targetId, flatten: true });
    const tell = (method, params) => send(method, params, sessionId);
    async function run(code, ...values) {
      const expression = `(${code})(...${JSON.stringify(values)})`;
      const reply = await tell("Runtime.evaluate", { expression, awaitPromise: true, returnByValue: true });
      if (reply.exceptionDetails) throw new Error(reply.exceptionDetails.exception.description);
      return reply.result.value;
    }

    await tell("Page.enable");
    await tell("Emulation.setDeviceMetricsOverride", { width, height, deviceScaleFactor: 1, mobile: true });
    await tell("Emulation.setEmulatedMedia", { features: [{ name: "prefers-reduced-motion", value: "reduce" }] });
    await tell("Page.setFontSizes", { fontSizes: { standard: (16 * percent) / 100 } });
    await tell("Page.addScriptToEvaluateOnNewDocument", { source: `(${setUp})()` });
    await tell("Page.navigate", { url: `http://127.0.0.1:${server.address().port}/` });
    while (!(await run(() => document.querySelector(".bedside") !== null)));
    await use(run);
  }

  try {
    await Promise.race([visit(), ended.then(() => Promise.reject(new Error("Chromium stopped")))]);
  } finally {
    send("Browser.close").catch(() => {});
    await ended;
    server.close();
    rmSync(profile, { recursive: true, force: true, maxRetries: 5 });
  }
}

// This runs in the page. It waits as a reader would, since a press straight after another is ignored.
export async function press(label) {
  const labelOf = it => it.ariaLabel ?? (it.querySelector(".label") ?? it).textContent;
  [...document.querySelectorAll("button")].findLast(it => labelOf(it) === label).click();
  await new Promise(done => setTimeout(done, 400));
}

// This runs in the page too. It saves a game as another tab would, and returns what then shows.
export async function show(trouble, moves) {
  const newValue = JSON.stringify({ save: { trouble, moves } });
  localStorage.setItem("bookmark", newValue);
  dispatchEvent(new StorageEvent("storage", { key: "bookmark", newValue, storageArea: localStorage }));
  await new Promise(requestAnimationFrame);
  return document.querySelector(".bedside").textContent;
}

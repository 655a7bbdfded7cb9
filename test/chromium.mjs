// Opens the built site in Chromium, for the checks that a page test can't make. There's no GPU, so
// the tank runs but isn't drawn.
import { spawn } from "node:child_process";
import { once } from "node:events";
import { mkdtempSync, readFile, rmSync } from "node:fs";
import { createServer } from "node:http";
import { tmpdir } from "node:os";
import { join } from "node:path";

function serveSite() {
  return createServer((request, response) => {
    const path = request.url === "/" ? "/index.html" : request.url;
    readFile(join(process.env.SITE, path), (error, body) => {
      const type = path.endsWith(".js") ? "text/javascript" : "text/html";
      response.writeHead(error ? 404 : 200, { "content-type": type }).end(body);
    });
  }).listen(0, "127.0.0.1");
}

// Returns a function that sends one command of the DevTools protocol, and waits for its answer.
function connect(browser) {
  const waiting = new Map();
  let unread = "", sent = 0;
  browser.stdio[4].setEncoding("utf8").on("data", (chunk) => {
    const messages = (unread + chunk).split("\0");
    unread = messages.pop();
    for (const message of messages.map((text) => JSON.parse(text))) waiting.get(message.id)?.(message);
  });

  return (method, params = {}, sessionId) => new Promise((resolve, reject) => {
    waiting.set(++sent, ({ result, error }) => (error ? reject(new Error(error.message)) : resolve(result)));
    browser.stdio[3].write(JSON.stringify({ id: sent, method, params, sessionId }) + "\0");
  });
}

// `prepare` runs in the page before its own script does.
async function openTab(command, url, { width, height, hasTouch = false }, prepare = () => {}) {
  const { targetId } = await command("Target.createTarget", { url: "about:blank" });
  const { sessionId } = await command("Target.attachToTarget", { targetId, flatten: true });
  const send = (method, params) => command(method, params, sessionId);

  // Calls a function in the page.
  async function run(code, ...args) {
    const expression = `(${code})(...${JSON.stringify(args)})`;
    const answer = await send("Runtime.evaluate", { expression, awaitPromise: true, returnByValue: true });
    if (answer.exceptionDetails) throw new Error(answer.result.description);
    return answer.result.value;
  }

  await send("Page.enable");
  await send("Emulation.setDeviceMetricsOverride", { width, height, deviceScaleFactor: 1, mobile: hasTouch });
  await send("Emulation.setTouchEmulationEnabled", { enabled: hasTouch });
  await send("Page.addScriptToEvaluateOnNewDocument", { source: `(${prepare})()` });
  await send("Page.navigate", { url });

  // The sitter's first meal begins a story.
  await run(async () => {
    while (!document.querySelector(".story li")) await new Promise(requestAnimationFrame);
  });

  return { send, run, close: () => command("Target.closeTarget", { targetId }) };
}

// `check` is given a function that opens a tab, and returns a list of the faults that it found.
export async function inChromium(check) {
  const server = serveSite();
  await once(server, "listening");
  const url = `http://127.0.0.1:${server.address().port}/`;
  const profile = mkdtempSync(join(tmpdir(), "tank-"));
  const flags = ["--headless", "--disable-gpu", "--remote-debugging-pipe", `--user-data-dir=${profile}`];

  // Chromium has no sandbox for root.
  if (process.getuid?.() === 0) flags.push("--no-sandbox");
  const browser = spawn(process.env.CHROME_PATH ?? "chromium", flags, {
    stdio: ["ignore", "ignore", "ignore", "pipe", "pipe"],
  });

  const command = connect(browser);
  try {
    const faults = await check((screen, prepare) => openTab(command, url, screen, prepare));
    for (const fault of faults) console.error(fault);
    process.exitCode = faults.length > 0 ? 1 : 0;
  } finally {
    command("Browser.close");
    await once(browser, "exit");
    server.close();
    rmSync(profile, { recursive: true, force: true, maxRetries: 10 });
  }
}

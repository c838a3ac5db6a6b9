// Serves the built site on the loopback address, and drives Chromium over its DevTools pipe.
import { spawn, spawnSync } from "node:child_process";
import { once } from "node:events";
import { mkdtemp, readFile, rm } from "node:fs/promises";
import { createServer } from "node:http";
import { tmpdir } from "node:os";
import { extname, join } from "node:path";
import { pageSteps } from "./page.mjs";

const contentTypes = { ".html": "text/html", ".css": "text/css", ".js": "text/javascript" };
const timeLimitMs = 120_000;

async function serve(folder) {
  const server = createServer(async (request, response) => {
    const path = new URL(request.url, "http://127.0.0.1").pathname.replace(/\/$/, "/index.html");
    const body = await readFile(join(folder, path)).catch(() => null);
    const type = contentTypes[extname(path)] ?? "application/octet-stream";
    response.writeHead(body ? 200 : 404, { "content-type": type }).end(body);
  });
  await once(server.listen(0, "127.0.0.1").unref(), "listening");
  return `http://127.0.0.1:${server.address().port}/`;
}

function launch(profile) {
  const { CHROME, CHROME_PATH, STET_NO_BROWSER_SANDBOX } = process.env;
  const program = [CHROME, CHROME_PATH, "chromium", "chromium-browser", "google-chrome"]
    .find((name) => name && spawnSync(name, ["--version"]).status === 0);
  if (!program) throw new Error("Chromium wasn't found. Put it on PATH, or set CHROME_PATH.");
  const flags = ["--headless", "--remote-debugging-pipe", "--disable-background-networking"];
  if (STET_NO_BROWSER_SANDBOX) flags.push("--no-sandbox");
  return spawn(program, [...flags, `--user-data-dir=${profile}`], {
    stdio: ["ignore", "ignore", "pipe", "pipe", "pipe"],
    timeout: timeLimitMs,
    detached: true, // Its processes get a group of their own, so that a crash can end them all.
  });
}

// Returns a function that sends one command and waits for its answer. A message ends with a NUL.
function connect(browser) {
  const waiting = [];
  let unread = "";
  let log = "";
  browser.stderr.on("data", (text) => (log += text));
  browser.on("exit", () => waiting.forEach((it) => it.reject(new Error(`Chromium ended.\n${log}`))));
  browser.stdio[4].setEncoding("utf8").on("data", (text) => {
    const messages = (unread + text).split("\0");
    unread = messages.pop();
    for (const { id, result, error } of messages.map((it) => JSON.parse(it))) {
      if (error) waiting[id].reject(new Error(error.message));
      else waiting[id]?.resolve(result);
    }
  });
  return (method, params, sessionId) => new Promise((resolve, reject) => {
    const id = waiting.push({ resolve, reject }) - 1;
    browser.stdio[3].write(JSON.stringify({ id, method, params, sessionId }) + "\0");
  });
}

// Opens the site that's in `folder`, and gives its tab to `steps`.
export async function withTab(folder, steps) {
  const url = await serve(folder);
  const profile = await mkdtemp(join(tmpdir(), "profile-"));
  let browser, ended, send;

  async function start() {
    browser = launch(profile);
    ended = once(browser, "close");
    const sendTo = connect(browser);
    await sendTo("Browser.setDownloadBehavior", { behavior: "deny" });
    const { targetId } = await sendTo("Target.createTarget", { url: "about:blank" });
    const { sessionId } = await sendTo("Target.attachToTarget", { targetId, flatten: true });
    send = (method, params) => sendTo(method, params, sessionId);
    await send("Page.navigate", { url });
  }

  try {
    await start();
    await steps({
      // Runs a function in the page, and passes it the steps of page.mjs and then `values`.
      async run(code, ...values) {
        const expression = `(${code})((${pageSteps})(), ...${JSON.stringify(values)})`;
        const params = { expression, awaitPromise: true, returnByValue: true };
        const { result, exceptionDetails } = await send("Runtime.evaluate", params);
        if (exceptionDetails) throw new Error(result.description);
        return result.value;
      },
      async print(paper) {
        return Buffer.from((await send("Page.printToPDF", paper)).data, "base64");
      },
      // Kills the browser with no warning, and opens the site again.
      async crash() {
        process.kill(-browser.pid, "SIGKILL");
        await ended;
        await start();
      },
    });
  } finally {
    browser?.kill();
    await ended;
    await rm(profile, { recursive: true, force: true, maxRetries: 5 });
  }
}

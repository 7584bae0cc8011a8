// Opens the built site in Chromium, for what a Stet test's tab can't emulate.
import { spawn } from "node:child_process";
import { once } from "node:events";
import { mkdtempSync, readFile, rmSync } from "node:fs";
import { createServer } from "node:http";
import { tmpdir } from "node:os";
import { extname, join } from "node:path";

const types = { ".html": "text/html", ".css": "text/css", ".js": "text/javascript" };

function serve(request, response) {
  const path = join(process.env.SITE, request.url === "/" ? "index.html" : request.url);
  readFile(path, (error, body) => {
    response.writeHead(error ? 404 : 200, { "content-type": types[extname(path)] ?? "text/plain" });
    response.end(body);
  });
}

// Returns a function that sends a command of the DevTools protocol, and waits for its answer.
function connect(browser) {
  const waiting = [];
  let unread = "";
  browser.stdio[4].setEncoding("utf8").on("data", text => {
    const messages = (unread + text).split("\0");
    unread = messages.pop();
    for (const message of messages.map(each => JSON.parse(each))) waiting[message.id]?.(message);
  });

  return (method, params, sessionId) => new Promise((resolve, reject) => {
    const id = waiting.length;
    waiting.push(({ error, result }) => error ? reject(Error(error.message)) : resolve(result));
    browser.stdio[3].write(JSON.stringify({ id, method, params, sessionId }) + "\0");
  });
}

// `work` gets `send`, for the protocol's commands, and `run`, which calls a function in the page.
export async function withPage(width, height, work) {
  const server = createServer(serve).listen(0, "127.0.0.1");
  await once(server, "listening");
  const profile = mkdtempSync(join(tmpdir(), "chromium-"));
  const flags = ["--headless", "--remote-debugging-pipe", `--user-data-dir=${profile}`];

  // Chromium's sandbox doesn't work for root.
  if (process.getuid?.() === 0) flags.push("--no-sandbox");
  const browser = spawn(process.env.CHROME_PATH ?? "chromium", flags, {
    stdio: ["ignore", "ignore", "ignore", "pipe", "pipe"],
  });
  const command = connect(browser);

  try {
    const { targetId } = await command("Target.createTarget", { url: "about:blank" });
    const { sessionId } = await command("Target.attachToTarget", { targetId, flatten: true });
    const send = (method, params) => command(method, params, sessionId);
    const run = async (code, ...values) => {
      const { result, exceptionDetails } = await send("Runtime.evaluate", {
        expression: `(${code})(...${JSON.stringify(values)})`,
        awaitPromise: true,
        returnByValue: true,
      });
      if (exceptionDetails) throw Error(result.description);
      return result.value;
    };

    await send("Emulation.setDeviceMetricsOverride", { width, height, deviceScaleFactor: 1, mobile: false });
    await send("Page.navigate", { url: `http://127.0.0.1:${server.address().port}/` });
    await run(async () => {
      while (!document.querySelector("main")) await new Promise(requestAnimationFrame);
    });
    await work({ send, run });
  } finally {
    command("Browser.close");
    await once(browser, "exit");
    server.close();
    rmSync(profile, { recursive: true, force: true, maxRetries: 10 });
  }
}

// Serves the built site, and drives Chromium over its debugging pipe.
import { spawn } from "node:child_process";
import { existsSync, mkdtempSync, readFileSync, rmSync } from "node:fs";
import { createServer } from "node:http";
import { tmpdir } from "node:os";
import { extname, join } from "node:path";

const types = { ".html": "text/html", ".css": "text/css", ".js": "text/javascript", ".svg": "image/svg+xml" };

async function serve(site) {
  const server = createServer((request, response) => {
    const path = new URL(request.url, "http://site").pathname;
    const file = join(site, path === "/" ? "index.html" : path);
    if (!existsSync(file)) return response.writeHead(404).end();
    response.writeHead(200, { "content-type": types[extname(file)] ?? "text/plain" }).end(readFileSync(file));
  });
  await new Promise(done => server.listen(0, "127.0.0.1", done));
  return server;
}

// Returns a function that sends a command, and gives its result.
function connect(browser) {
  const waiting = new Map();
  let count = 0, unread = "";
  browser.stdio[4].setEncoding("utf8").on("data", chunk => {
    const parts = chunk.split("\0");
    parts[0] = unread + parts[0];
    unread = parts.pop();
    for (const reply of parts.map(part => JSON.parse(part))) waiting.get(reply.id)?.(reply);
  });
  return (method, params = {}, sessionId = undefined) => new Promise((resolve, reject) => {
    waiting.set(++count, reply => reply.error ? reject(new Error(reply.error.message)) : resolve(reply.result));
    browser.stdio[3].write(JSON.stringify({ id: count, method, params, sessionId }) + "\0");
  });
}

export async function withTab(site, use) {
  const server = await serve(site);
  const profile = mkdtempSync(join(tmpdir(), "printout-"));
  const browser = spawn(
    process.env.CHROME_PATH ?? process.env.CHROME ?? "chromium",
    ["--headless", "--no-sandbox", "--disable-background-networking", "--remote-debugging-pipe", `--user-data-dir=${profile}`],
    { stdio: ["ignore", "ignore", "ignore", "pipe", "pipe"], timeout: 600_000 },
  );
  const closed = new Promise(done => browser.on("close", done));
  const command = connect(browser);
  try {
    const { targetId } = await command("Target.createTarget", { url: "about:blank" });
    const { sessionId } = await command("Target.attachToTarget", { targetId, flatten: true });
    const send = (method, params) => command(method, params, sessionId);
    const run = async expression => {
      const reply = await send("Runtime.evaluate", { expression, awaitPromise: true, returnByValue: true });
      if (reply.exceptionDetails) throw new Error(reply.result.description);
      return reply.result.value;
    };
    const until = async expression => {
      for (let tries = 0; !(await run(`Boolean(${expression})`).catch(() => false)); tries++) {
        if (tries === 1200) throw new Error(`It never came true that ${expression}`);
        await new Promise(done => setTimeout(done, 50));
      }
    };
    const load = async () => {
      await run("window.isOld = true");
      await send("Page.navigate", { url: `http://127.0.0.1:${server.address().port}/` });
      await until("!window.isOld && document.querySelector('.tally')");
    };
    await send("Emulation.setDeviceMetricsOverride", { width: 1280, height: 800, deviceScaleFactor: 1, mobile: false });
    await load();
    await use({ send, run, until, load });
  } finally {
    command("Browser.close");
    await closed;
    server.close();
    rmSync(profile, { recursive: true, force: true, maxRetries: 5 });
  }
}

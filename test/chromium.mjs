// Opens the built site in Chromium, for input that a page test can't give.
import { spawn } from "node:child_process";
import { once } from "node:events";
import { mkdtemp, readFile, rm } from "node:fs/promises";
import { createServer } from "node:http";
import { tmpdir } from "node:os";
import { extname, join } from "node:path";
import { setTimeout as sleep } from "node:timers/promises";

const types = { ".html": "text/html", ".js": "text/javascript", ".css": "text/css" };

// Any address that isn't one of the site's files is a blank page.
async function serve(site) {
  const server = createServer(async (request, response) => {
    const path = request.url === "/" ? "/index.html" : new URL(request.url, "http://site").pathname;
    const body = await readFile(join(site, path)).catch(() => "");
    response.writeHead(200, { "content-type": types[extname(path)] ?? "text/html" }).end(body);
  });
  await once(server.listen(0, "127.0.0.1"), "listening");
  return server;
}

// Returns a function that sends a DevTools command and waits for its answer.
function connect(chromium) {
  const waiting = new Map();
  let sent = 0, unread = "";
  chromium.stdio[4].setEncoding("utf8").on("data", (chunk) => {
    const messages = (unread + chunk).split("\0");
    unread = messages.pop();
    for (const message of messages.map((text) => JSON.parse(text))) waiting.get(message.id)?.(message);
  });
  return async (method, params, sessionId) => {
    const id = ++sent;
    chromium.stdio[3].write(JSON.stringify({ id, method, params, sessionId }) + "\0");
    const { result, error } = await new Promise((resolve) => waiting.set(id, resolve));
    if (error) throw new Error(`${method}: ${error.message}`);
    return result;
  };
}

export async function withTab(width, height, steps) {
  const server = await serve(process.env.SITE);
  const profile = await mkdtemp(join(tmpdir(), "waterfall-"));
  const chromium = spawn(
    process.env.CHROME_PATH ?? process.env.CHROME ?? "chromium",
    [
      "--headless", "--no-sandbox", "--remote-debugging-pipe", `--user-data-dir=${profile}`,
      "--disable-background-networking", "--disable-dev-shm-usage",
      "--enable-unsafe-webgpu", "--use-webgpu-adapter=swiftshader", "--enable-features=Vulkan",
      "--use-vulkan=swiftshader", "--use-angle=swiftshader",
    ],
    { stdio: ["ignore", "ignore", "ignore", "pipe", "pipe"], timeout: 600_000 },
  );
  const exited = once(chromium, "exit").finally(() => server.close());
  const call = connect(chromium);
  try {
    const { targetId } = await call("Target.createTarget", { url: "about:blank" });
    const { sessionId } = await call("Target.attachToTarget", { targetId, flatten: true });
    const send = (method, params) => call(method, params, sessionId);
    await send("Page.enable");
    await send("Emulation.setDeviceMetricsOverride", { width, height, deviceScaleFactor: 1, mobile: false });

    // Drawing is slow in software, and nothing here looks at the picture.
    await send("Page.addScriptToEvaluateOnNewDocument", {
      source: "GPURenderPassEncoder.prototype.draw = GPURenderPassEncoder.prototype.drawIndexed = () => {}",
    });

    const read = async (expression) =>
      (await send("Runtime.evaluate", { expression, returnByValue: true, awaitPromise: true })).result.value;

    // A page that's being left may refuse the question, so it's asked again.
    const until = async (expression) => {
      for (let tries = 0; tries < 1200; tries++) {
        if (await read(expression).catch(() => false)) return;
        await sleep(100);
      }
      throw new Error(`This never came true: ${expression}`);
    };

    const visit = async (path) => {
      await send("Page.navigate", { url: `http://127.0.0.1:${server.address().port}${path}` });
      await until(`location.pathname == "${path}" && document.readyState == "complete"`);
    };

    await steps({ send, read, until, visit });
  } finally {
    call("Browser.close").catch(() => {});
    await exited;
    await rm(profile, { recursive: true, force: true, maxRetries: 10 });
  }
}

// Opens the built site in Chromium, for the scripts that need a setting which Stet's page tests
// don't have: the size of text, forced colors or a keyboard's layout.
import { spawn } from "node:child_process";
import { once } from "node:events";
import { mkdtemp, readFile, rm } from "node:fs/promises";
import { createServer } from "node:http";
import { tmpdir } from "node:os";
import { extname, join } from "node:path";

async function serve(folder) {
  const types = { ".html": "text/html", ".js": "text/javascript", ".css": "text/css" };
  const server = createServer(async (request, response) => {
    const path = request.url === "/" ? "/index.html" : new URL(request.url, "http://site").pathname;
    try {
      const body = await readFile(join(folder, path));
      response.writeHead(200, { "content-type": types[extname(path)] ?? "text/plain" }).end(body);
    } catch {
      response.writeHead(404).end();
    }
  });
  await once(server.listen(0, "127.0.0.1"), "listening");
  return server;
}

// Returns a function that sends one command of the DevTools protocol, and waits for its answer.
function connect(chromium) {
  const waiting = new Map();
  let last_id = 0, unread = "";
  chromium.stdio[4].setEncoding("utf8").on("data", (text) => {
    const messages = (unread + text).split("\0");
    unread = messages.pop();
    for (const message of messages.map((it) => JSON.parse(it))) waiting.get(message.id)?.(message);
  });
  return (method, params, sessionId) => new Promise((resolve, reject) => {
    waiting.set(++last_id, ({ result, error }) => error ? reject(new Error(error.message)) : resolve(result));
    chromium.stdio[3].write(JSON.stringify({ id: last_id, method, params, sessionId }) + "\0");
  });
}

// This runs in the page. It makes the river the same each time, and frames come only when asked for.
function take_control() {
  let seed = 1;
  crypto.getRandomValues = (numbers) => {
    for (let i = 0; i < numbers.length; i++) numbers[i] = seed = (seed * 48271) % 2147483647;
    return numbers;
  };

  let now = performance.now(), callbacks = [];
  window.requestAnimationFrame = (callback) => callbacks.push(callback);
  window.next_frame = async () => {
    now += 50;
    for (const callback of callbacks.splice(0)) callback(now);
    await scheduler.postTask(() => {}, { priority: "background" });
  };
  window.find = (selector) => document.querySelector(selector);
}

class Tab {
  constructor(send, url) { Object.assign(this, { send, url }); }

  // Calls `fn` in the page, so it can use only its arguments.
  async run(fn, ...args) {
    const expression = `(${fn})(...${JSON.stringify(args)})`;
    const { result, exceptionDetails } =
      await this.send("Runtime.evaluate", { expression, awaitPromise: true, returnByValue: true });
    if (exceptionDetails) throw new Error(result.description);
    return result.value;
  }

  resize(width, height) {
    return this.send("Emulation.setDeviceMetricsOverride", { width, height, deviceScaleFactor: 1, mobile: false });
  }

  async start_race(crossing = "dawn") {
    await this.send("Page.navigate", { url: this.url });
    await this.run(async (crossing) => {
      while (!find(".welcome")) await new Promise((resolve) => setTimeout(resolve, 20));
      for (const button of ["[aria-label=Mute]", `.choice.at-${crossing}`, ".welcome .primary"]) {
        find(button)?.click();
        await next_frame();
      }
    }, crossing);
  }

  // `key` is what the key types, and `code` is its place.
  async press(key, code = key) {
    for (const type of ["keyDown", "keyUp"]) await this.send("Input.dispatchKeyEvent", { type, key, code });
  }

  wait(ms) {
    return this.run(async (ms) => { for (let gone = 0; gone < ms; gone += 50) await next_frame(); }, ms);
  }

  // The page's timers keep to the real clock, so this does too.
  wait_for(selector) {
    return this.run(async (selector) => {
      for (const deadline = Date.now() + 120_000; !find(selector); await next_frame()) {
        if (Date.now() > deadline) throw new Error(`there was no ${selector} within two minutes`);
      }
    }, selector);
  }
}

export async function with_tab(test) {
  const server = await serve(process.env.SITE);
  const profile = await mkdtemp(join(tmpdir(), "rat-on-the-ox-"));
  const flags = ["--headless", "--remote-debugging-pipe", `--user-data-dir=${profile}`];
  if (process.env.STET_NO_BROWSER_SANDBOX) flags.push("--no-sandbox");
  const chromium =
    spawn(process.env.CHROME_PATH ?? "chromium", flags, { stdio: ["ignore", "ignore", "ignore", "pipe", "pipe"] });
  const send = connect(chromium);
  try {
    const { targetId } = await send("Target.createTarget", { url: "about:blank" });
    const { sessionId } = await send("Target.attachToTarget", { targetId, flatten: true });
    const tab = new Tab((method, params) => send(method, params, sessionId), `http://127.0.0.1:${server.address().port}/`);
    await tab.send("Page.enable");
    await tab.send("Page.addScriptToEvaluateOnNewDocument", { source: `(${take_control})()` });
    await test(tab);
  } finally {
    send("Browser.close");
    await once(chromium, "exit");
    server.close();
    await rm(profile, { recursive: true, maxRetries: 5 });
  }
}

// Drives the built site in Chromium, on the real clock. A page test's clock stands still while the
// page works, so it can't show what a slow device does.
import { spawn } from "node:child_process";
import { once } from "node:events";
import { mkdtemp, readFile, rm } from "node:fs/promises";
import { createServer } from "node:http";
import { tmpdir } from "node:os";
import { extname, join } from "node:path";
import { setTimeout as sleep } from "node:timers/promises";

const types = { ".html": "text/html", ".js": "text/javascript", ".css": "text/css", ".svg": "image/svg+xml" };

async function serve(request, response) {
  const path = new URL(request.url, "http://site").pathname.replace(/\/$/, "/index.html");
  const body = await readFile(join(process.env.SITE, path)).catch(() => null);
  response.writeHead(body ? 200 : 404, { "content-type": types[extname(path)] ?? "text/plain" }).end(body);
}

// Returns a function that sends one command of the DevTools protocol.
function connect(chromium) {
  const waiting = new Map();
  let unread = "", lastId = 0;
  chromium.stdio[4].setEncoding("utf8").on("data", text => {
    const messages = (unread + text).split("\0");
    unread = messages.pop();
    for (const reply of messages.map(JSON.parse)) waiting.get(reply.id)?.(reply);
  });

  return (method, params, sessionId) => new Promise((resolve, reject) => {
    waiting.set(++lastId, ({ error, result }) => error ? reject(Error(error.message)) : resolve(result));
    chromium.stdio[3].write(JSON.stringify({ id: lastId, method, params, sessionId }) + "\0");
  });
}

// Gives `use` a new phone of 390 × 800, and closes it afterward.
export async function withPhone(use) {
  const server = createServer(serve).listen(0, "127.0.0.1").unref();
  const profile = await mkdtemp(join(tmpdir(), "basilisk-"));
  const flags = ["--headless", "--remote-debugging-pipe", `--user-data-dir=${profile}`];
  if (process.getuid() === 0) flags.push("--no-sandbox");
  const program = process.env.CHROME_PATH ?? "chromium";
  const chromium = spawn(program, flags, { stdio: ["ignore", "ignore", "ignore", "pipe", "pipe"] });
  const send = connect(chromium);
  try {
    const { targetId } = await send("Target.createTarget", { url: "about:blank" });
    const { sessionId } = await send("Target.attachToTarget", { targetId, flatten: true });
    const phone = new Phone((method, params) => send(method, params, sessionId), server.address().port);
    await phone.send("Emulation.setTouchEmulationEnabled", { enabled: true });
    await phone.send("Emulation.setDeviceMetricsOverride", { width: 390, height: 800, deviceScaleFactor: 1, mobile: true });
    await use(phone);
  } finally {
    send("Browser.close");
    await once(chromium, "exit");
    await rm(profile, { recursive: true, maxRetries: 5 });
  }
}

class Phone {
  constructor(send, port) { Object.assign(this, { send, port }); }

  // Calls a function in the page.
  async run(code, ...values) {
    const expression = `(${code})(...${JSON.stringify(values)})`;
    const reply = await this.send("Runtime.evaluate", { expression, awaitPromise: true, returnByValue: true });
    if (reply.exceptionDetails) throw Error(reply.result.description);
    return reply.result.value;
  }

  async visit(address) {
    await this.send("Page.navigate", { url: `http://127.0.0.1:${this.port}${address}` });
    while (await this.text("h1") === "") await sleep(50);
  }

  slowDown(rate) { return this.send("Emulation.setCPUThrottlingRate", { rate }); }

  text(selector) {
    return this.run(it => [...document.querySelectorAll(it)].map(match => match.textContent).join(" | "), selector);
  }

  // The middle of the button that has this label.
  find(label) {
    return this.run(label => {
      const button = [...document.querySelectorAll("button")].find(it => (it.ariaLabel ?? it.textContent) === label);
      if (!button) throw Error(`There's no "${label}" in: ${document.body.innerText}`);
      button.scrollIntoView({ block: "nearest" });
      const box = button.getBoundingClientRect();
      return { x: box.x + box.width / 2, y: box.y + box.height / 2 };
    }, label);
  }

  // `time` is when the finger touched the glass, however much later the page gets to hear of it.
  async tap(place, time = Date.now()) {
    const timestamp = time / 1000;
    await Promise.all([
      this.send("Input.dispatchTouchEvent", { type: "touchStart", touchPoints: [place], timestamp }),
      this.send("Input.dispatchTouchEvent", { type: "touchEnd", touchPoints: [], timestamp }),
    ]);
  }

  // Waits until the screen has shown for half a second.
  async look() {
    await this.run(() => new Promise(shown => requestAnimationFrame(() => requestAnimationFrame(shown))));
    await sleep(500);
  }

  async step(label) {
    await this.tap(await this.find(label));
    await this.look();
  }
}

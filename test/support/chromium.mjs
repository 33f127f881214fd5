// Drives the built site in a real Chromium, for what a test's browser can't do.
import { spawn } from "node:child_process";
import { once } from "node:events";
import { mkdtemp, readFile, rm } from "node:fs/promises";
import { createServer } from "node:http";
import { tmpdir } from "node:os";
import { extname, join } from "node:path";
import { setTimeout as sleep } from "node:timers/promises";

const types = { ".html": "text/html", ".js": "text/javascript", ".svg": "image/svg+xml" };

// Chromium won't start as root with its sandbox on.
const sandboxFlags = process.getuid() === 0 || process.env.STET_NO_BROWSER_SANDBOX ? ["--no-sandbox"] : [];

async function serve(request, response) {
  const path = new URL(request.url, "http://site").pathname.replace(/\/$/, "/index.html");
  const body = await readFile(join(process.env.SITE, path)).catch(() => null);
  response.writeHead(body ? 200 : 404, { "content-type": types[extname(path)] ?? "text/plain" });
  response.end(body);
}

// Calls `steps` with a function that opens a tab. Each tab is in a new browser, with empty storage.
export async function withChromium(steps) {
  const server = createServer(serve).listen(0, "127.0.0.1");
  await once(server, "listening");
  const site = `http://127.0.0.1:${server.address().port}/`;
  const profile = await mkdtemp(join(tmpdir(), "chromium-"));
  const chromium = spawn(
    process.env.CHROME_PATH ?? process.env.CHROME ?? "chromium",
    ["--headless", "--remote-debugging-pipe", `--user-data-dir=${profile}`, ...sandboxFlags],
    { stdio: ["ignore", "ignore", "ignore", "pipe", "pipe"], timeout: 300_000 },
  );
  const closed = once(chromium, "close");
  const send = connect(chromium);
  try {
    await steps(async (address) => {
      const { browserContextId } = await send("Target.createBrowserContext");
      const { targetId } = await send("Target.createTarget", { url: "about:blank", browserContextId });
      const { sessionId } = await send("Target.attachToTarget", { targetId, flatten: true });
      const tab = new Tab((method, params) => send(method, params, sessionId), site);
      await tab.visit(address);
      return tab;
    });
  } finally {
    send("Browser.close").catch(() => {});
    await closed;
    server.close();
    await rm(profile, { recursive: true, force: true, maxRetries: 5 });
  }
}

// Each message on the pipes is JSON, and ends with a zero byte.
function connect(chromium) {
  const waiting = new Map();
  let lastId = 0, unread = "";
  chromium.stdio[4].setEncoding("utf8").on("data", (text) => {
    const messages = (unread + text).split("\0");
    unread = messages.pop();
    for (const message of messages.map((it) => JSON.parse(it))) waiting.get(message.id)?.(message);
  });

  return (method, params = {}, sessionId) => new Promise((resolve, reject) => {
    waiting.set(++lastId, ({ result, error }) =>
      error ? reject(new Error(`${method}: ${error.message}`)) : resolve(result));
    chromium.stdio[3].write(JSON.stringify({ id: lastId, method, params, sessionId }) + "\0");
  });
}

class Tab {
  constructor(send, site) { Object.assign(this, { send, site }); }

  // The mark tells the page that's being left from the one that's to come.
  async visit(address) {
    await this.run(() => { window.isOld = true; });
    await this.send("Page.navigate", { url: this.site + address });
    await this.until(() => !window.isOld && document.querySelector(".kitchen"));
  }

  // Calls a function in the page. Its arguments and its result go as JSON.
  async run(code, ...args) {
    const { result, exceptionDetails } = await this.send("Runtime.evaluate", {
      expression: `(${code})(...${JSON.stringify(args)})`,
      awaitPromise: true,
      returnByValue: true,
    });
    if (exceptionDetails) throw new Error(exceptionDetails.exception.description);
    return result.value;
  }

  // A page that's between documents can't answer, which counts as not yet.
  async until(code, ...args) {
    for (let tries = 0; tries < 600; tries++) {
      if (await this.run(`(...args) => Boolean((${code})(...args))`, ...args).catch(() => false)) return;
      await sleep(50);
    }

    throw new Error(`this never came true: ${code}`);
  }

  texts(selector) {
    return this.run((it) => [...document.querySelectorAll(it)].map((e) => e.textContent), selector);
  }

  async click(selector) {
    await this.until((it) => document.querySelector(it), selector);
    await this.run((it) => document.querySelector(it).click(), selector);
  }

  // Pours a drop, and waits for it to land.
  async pour(liquid, units, mark) {
    await this.click(`.bottle.${liquid}`);
    await this.run((units) => {
      const size = document.querySelector("#size");
      size.value = units;
      size.dispatchEvent(new Event("input", { bubbles: true }));
    }, units);

    const from = await this.run(() => document.querySelector("#picture").ariaValueNow);
    for (let step = 0; step < Math.abs(mark - from); step++) {
      await this.click(`[aria-label="Aim ${mark < from ? "left" : "right"}"]`);
    }

    // The page ignores a press that comes too soon after the last drop, so this keeps pressing.
    await this.until((before) => {
      if (document.querySelectorAll(".poured").length !== before || document.querySelector(".victory")) return true;
      document.querySelector(".trigger .primary").click();
    }, (await this.texts(".poured")).length);
    await this.until(() => document.querySelector(".victory, .bulb:not(.squeezed)"));
  }

  // This also makes the window large and sharp, and stills the animations, ready for `look`.
  async setTheme({ scheme, isForced }) {
    await this.send("Emulation.setDeviceMetricsOverride", {
      width: 1200, height: 900, deviceScaleFactor: 2, mobile: false,
    });
    await this.send("Emulation.setEmulatedMedia", {
      features: [
        { name: "prefers-color-scheme", value: scheme },
        { name: "forced-colors", value: isForced ? "active" : "none" },
        { name: "prefers-reduced-motion", value: "reduce" },
      ],
    });
  }

  // For each match, the colors of its pixels on the screen, with the commonest first, and those
  // in its middle and its corner. A color is written as "255 133 173".
  async look(selector) {
    const { data } = await this.send("Page.captureScreenshot");
    return this.run(async (selector, png) => {
      const picture = await createImageBitmap(new Blob([Uint8Array.from(atob(png), (c) => c.charCodeAt())]));
      const canvas = new OffscreenCanvas(picture.width, picture.height).getContext("2d");
      canvas.drawImage(picture, 0, 0);
      return [...document.querySelectorAll(selector)].map((element) => {
        const box = element.getBoundingClientRect();
        const [x, y, width, height] = [box.x, box.y, box.width, box.height].map((n) => Math.round(n * devicePixelRatio));
        const bytes = canvas.getImageData(x, y, width, height).data;
        const pixels = Array.from({ length: width * height }, (_, at) => bytes.slice(at * 4, at * 4 + 3).join(" "));
        const colors = [...Map.groupBy(pixels, (it) => it).values()].sort((a, b) => b.length - a.length);
        return { colors: colors.map((it) => it[0]), middle: pixels[(height >> 1) * width + (width >> 1)], corner: pixels[0] };
      });
    }, selector, data);
  }
}

// Opens the built site in a real Chromium. It's for what Stet's page tests can't set up: the
// browser's text size, forced colors, and its back/forward cache.
import { spawn } from "node:child_process";
import { once } from "node:events";
import { mkdtemp, readFile, rm } from "node:fs/promises";
import { createServer } from "node:http";
import { tmpdir } from "node:os";
import { extname, join } from "node:path";
import { setTimeout as sleep } from "node:timers/promises";

const { CHROME, CHROME_PATH, SITE, STET_NO_BROWSER_SANDBOX } = process.env;
const contentTypes = { ".html": "text/html", ".css": "text/css", ".js": "text/javascript", ".svg": "image/svg+xml" };

async function serveSite() {
  const server = createServer(async (request, response) => {
    const { pathname } = new URL(request.url, "http://site");
    const file = join(SITE, pathname === "/" ? "index.html" : pathname);
    const body = await readFile(file).catch(() => null);
    response.writeHead(body ? 200 : 404, { "content-type": contentTypes[extname(file)] ?? "" });
    response.end(body);
  });
  await once(server.listen(0, "127.0.0.1"), "listening");
  return server;
}

// Returns a function that sends one command of the DevTools protocol, and gives its answer.
function connectTo(browser) {
  const waiting = [];
  let unread = "";
  browser.stdio[4].setEncoding("utf8").on("data", (text) => {
    const messages = (unread + text).split("\0");
    unread = messages.pop();
    for (const message of messages.map((it) => JSON.parse(it))) waiting[message.id]?.(message);
  });
  return (method, params, sessionId) =>
    new Promise((resolve, reject) => {
      const id = waiting.length;
      waiting.push(({ result, error }) => (error ? reject(Error(error.message)) : resolve(result)));
      browser.stdio[3].write(JSON.stringify({ id, method, params, sessionId }) + "\0");
    });
}

class Tab {
  constructor(origin, send) {
    Object.assign(this, { origin, send });
  }

  // Calls a function in the page.
  async run(action, ...args) {
    const expression = `(${action})(...${JSON.stringify(args)})`;
    const options = { expression, awaitPromise: true, returnByValue: true };
    const { result, exceptionDetails } = await this.send("Runtime.evaluate", options);
    if (exceptionDetails) throw Error(result.description);
    return result.value;
  }

  // It can't be asked while the tab is between pages, which counts as not yet.
  async waitUntil(condition, ...args) {
    for (let tries = 0; tries < 1200; tries++) {
      if (await this.run(condition, ...args).catch(() => false)) return;
      await sleep(50);
    }
    throw Error(`This never came true: ${condition}`);
  }

  // Waits for the page to be drawn, and for its panels to have popped up.
  async settle() {
    await this.run(async () => {
      for (const _ of [1, 2]) await new Promise(requestAnimationFrame);
      for (const animation of document.getAnimations()) {
        if (animation.effect.getTiming().iterations !== Infinity) animation.finish();
      }
    });
  }

  async visit(address) {
    await this.send("Page.navigate", { url: this.origin + address });
    await this.waitUntil(() => document.querySelector(".announcement p") !== null);
    await this.settle();
  }

  // Leaves the browser with only this run or match kept, and opens it.
  async resume(kept) {
    await this.send("Page.navigate", { url: `${this.origin}/icon.svg` });
    await this.run(() => localStorage.clear());
    await this.keep(kept);
    await this.visit(kept.players ? "/?match=7" : "/?course=7");
  }

  // The page isn't told of this. No script looks at the two flags, so they're always false.
  async keep(kept) {
    const text = JSON.stringify({ ...kept, has_beaten_best: false, is_over: false });
    await this.run((...entry) => localStorage.setItem(...entry), kept.players ? "match/7" : "run/7", text);
  }

  // Shows this run or match along with the news that the page has caught up with it.
  async catchUpWith(kept) {
    await this.resume({ ...kept, markers: [] });
    await this.keep(kept);
    await this.press(" ");
  }

  async click(selector) {
    await this.run((it) => document.querySelector(it).click(), selector);
    await this.settle();
  }

  async press(key) {
    for (const type of ["keyDown", "keyUp"]) await this.send("Input.dispatchKeyEvent", { type, key });
    await this.settle();
  }

  async resize(width, height) {
    const window = { width, height, deviceScaleFactor: 1, mobile: false };
    await this.send("Emulation.setDeviceMetricsOverride", window);
    await this.settle();
  }

  // A theme is "usual", or else "dark" or "light" with forced colors.
  async setTheme(theme) {
    const features = [
      { name: "forced-colors", value: theme === "usual" ? "none" : "active" },
      { name: "prefers-color-scheme", value: theme === "light" ? "light" : "dark" },
    ];
    await this.send("Emulation.setEmulatedMedia", { features });
    await this.settle();
  }

  // What's on the screen where this element is, as rows of [red, green, blue].
  async picture(selector) {
    await this.settle();
    const [x, y, width, height] = await this.run((selector) => {
      const box = document.querySelector(selector).getBoundingClientRect();
      return [box.x, box.y, box.width, box.height].map(Math.round);
    }, selector);
    const clip = { x, y, width, height, scale: 1 };
    const { data } = await this.send("Page.captureScreenshot", { clip, optimizeForSpeed: true });
    return this.run(async (png, width, height) => {
      const bytes = Uint8Array.from(atob(png), (it) => it.charCodeAt(0));
      const canvas = new OffscreenCanvas(width, height).getContext("2d");
      canvas.drawImage(await createImageBitmap(new Blob([bytes])), 0, 0);
      const { data } = canvas.getImageData(0, 0, width, height);
      const pixel = (i) => [...data.slice(4 * i, 4 * i + 3)];
      return Array.from({ length: height }, (_, row) =>
        Array.from({ length: width }, (_, column) => pixel(row * width + column)),
      );
    }, data, width, height);
  }

  // This is the browser's own setting for the size of text.
  async setTextSize(pixels) {
    await this.send("Page.setFontSizes", { fontSizes: { standard: pixels } });

    // Chromium only restyles the root for this, unless the root's own size changes.
    await this.run(() => {
      for (const display of ["none", ""]) {
        document.body.style.display = display;
        document.body.getBoundingClientRect();
      }
      for (const animation of document.getAnimations()) animation.cancel();
    });
  }
}

export async function withTab(steps) {
  const profile = await mkdtemp(join(tmpdir(), "hopscotch-"));
  const flags = ["--headless", "--remote-debugging-pipe", "--hide-scrollbars", "--mute-audio"];
  if (STET_NO_BROWSER_SANDBOX === "1") flags.push("--no-sandbox");
  const server = await serveSite();
  const browser = spawn(CHROME_PATH || CHROME || "chromium", [...flags, `--user-data-dir=${profile}`], {
    stdio: ["ignore", "ignore", "ignore", "pipe", "pipe"],
    timeout: 300_000,
  });
  const [send, closed] = [connectTo(browser), once(browser, "close")];
  closed.finally(() => server.close().closeAllConnections());
  try {
    const { targetId } = await send("Target.createTarget", { url: "about:blank" });
    const { sessionId } = await send("Target.attachToTarget", { targetId, flatten: true });
    const origin = `http://127.0.0.1:${server.address().port}`;
    await steps(new Tab(origin, (method, params) => send(method, params, sessionId)));
  } finally {
    send("Browser.close");
    await closed;
    await rm(profile, { recursive: true, force: true, maxRetries: 5 });
  }
}

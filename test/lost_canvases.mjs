#!/usr/bin/env node
// Checks that the chart comes back once the browser has lost its canvases and restored them. A page
// test can't make that happen, so this opens the built site in Chromium and ends its GPU process.
import assert from "node:assert/strict";
import { spawn } from "node:child_process";
import { once } from "node:events";
import fs from "node:fs";
import http from "node:http";
import os from "node:os";
import path from "node:path";
import { setTimeout as sleep } from "node:timers/promises";

const types = { ".html": "text/html", ".js": "text/javascript", ".css": "text/css" };
const server = http.createServer((request, response) => {
  const { pathname } = new URL(request.url, "http://127.0.0.1");
  const file = path.join(process.env.SITE, pathname === "/" ? "index.html" : pathname);
  if (!fs.existsSync(file)) return response.writeHead(404).end();
  response.writeHead(200, { "content-type": types[path.extname(file)] ?? "" });
  response.end(fs.readFileSync(file));
});
await once(server.listen(0, "127.0.0.1").unref(), "listening");

// Runs `steps` on chart 7 in a new browser, since Chromium gives up on a GPU that keeps failing.
async function inBrowser(steps) {
  const profile = fs.mkdtempSync(path.join(os.tmpdir(), "lost-canvases-"));
  const flags = ["--headless", "--remote-debugging-pipe", `--user-data-dir=${profile}`];
  if (process.getuid() === 0) flags.push("--no-sandbox");
  const browser = spawn(process.env.CHROME_PATH ?? "chromium", flags, {
    stdio: ["ignore", "ignore", "ignore", "pipe", "pipe"],
    timeout: 300_000,
  });
  const exited = once(browser, "exit");
  const send = connect(browser);
  try {
    const { targetId } = await send("Target.createTarget", { url: "about:blank" });
    const { sessionId } = await send("Target.attachToTarget", { targetId, flatten: true });
    const tab = new Tab(send, sessionId);
    const size = { width: 1366, height: 768, deviceScaleFactor: 1, mobile: false };
    await tab.send("Emulation.setDeviceMetricsOverride", size);
    await tab.send("Page.navigate", { url: `http://127.0.0.1:${server.address().port}/?bay=7` });
    await tab.until(() => document.querySelector(".chart") !== null);
    await steps(tab);
  } finally {
    send("Browser.close");
    await exited;
    fs.rmSync(profile, { recursive: true, force: true, maxRetries: 10 });
  }
}

// Gives a function that sends a command of the DevTools protocol, and waits for its answer.
function connect(browser) {
  const waiting = [];
  let unread = "";
  browser.stdio[4].setEncoding("utf8").on("data", (text) => {
    const messages = (unread + text).split("\0");
    unread = messages.pop();
    for (const message of messages.map((json) => JSON.parse(json))) waiting[message.id]?.(message);
  });

  return (method, params = {}, sessionId) =>
    new Promise((resolve, reject) => {
      const id = waiting.length;
      waiting.push(({ result, error }) => (error ? reject(Error(error.message)) : resolve(result)));
      browser.stdio[3].write(JSON.stringify({ id, method, params, sessionId }) + "\0");
    });
}

class Tab {
  constructor(send, sessionId) {
    this.sendToBrowser = send;
    this.send = (method, params) => send(method, params, sessionId);
  }

  // Calls a function in the page.
  async run(code, ...values) {
    const expression = `(${code})(...${JSON.stringify(values)})`;
    const reply = await this.send("Runtime.evaluate", { expression, returnByValue: true });
    assert(!reply.exceptionDetails, reply.result.description);
    return reply.result.value;
  }

  async until(code) {
    await eventually(() => this.run(code), `the page never had ${code}`);
  }

  // `target` is a control's label or a selector, and `across` and `down` are shares of its size.
  async click(target, across = 0.5, down = 0.5) {
    const box = await this.run((name) => {
      const isNamed = (control) => (control.ariaLabel ?? control.textContent) === name;
      const control = [...document.querySelectorAll("button, input")].find(isNamed);
      return (control ?? document.querySelector(name)).getBoundingClientRect().toJSON();
    }, target);
    const [x, y] = [box.x + box.width * across, box.y + box.height * down];
    for (const type of ["mousePressed", "mouseReleased"]) {
      await this.send("Input.dispatchMouseEvent", { type, x, y, button: "left", clickCount: 1 });
    }

    // Any sooner, and the next click could be taken for the rest of a double click.
    await sleep(700);
  }

  // A click on the slider's thumb does nothing, so that's moved out of the way first.
  async windTo(share) {
    for (const across of [0.6, share]) await this.click("Time", across);
  }

  text(selector) {
    return this.run((found) => document.querySelector(found).innerText, selector);
  }

  // Every canvas's pixels, and where it lies. A screenshot wouldn't do, since the browser shades the
  // labels' edges a little differently when it draws them afresh.
  picture() {
    return this.run(() => {
      const pictureOf = (canvas) => [canvas.toDataURL(), canvas.getBoundingClientRect()];
      return JSON.stringify([...document.querySelectorAll("canvas")].map(pictureOf));
    });
  }

  async stillPicture() {
    let last;
    const isStill = async () => last === (await sleep(1000), (last = await this.picture()));
    await eventually(isStill, "the page never came to rest");
    return last;
  }

  async loseCanvases() {
    await this.run(() => {
      window.restored = new Set();
      document.addEventListener("contextrestored", (event) => restored.add(event.target), true);
    });
    await this.sendToBrowser("Browser.crashGpuProcess");
    await this.until(() => restored.size === document.querySelectorAll("canvas").length);
  }

  async expectToComeBack(scene) {
    const before = await this.stillPicture();
    await this.loseCanvases();
    await eventually(async () => (await this.picture()) === before, `${scene} didn't come back`);
  }
}

async function eventually(isSo, complaint) {
  const deadline = Date.now() + 60_000;
  while (!(await isSo())) {
    assert(Date.now() < deadline, complaint);
    await sleep(200);
  }
}

await inBrowser(async (tab) => {
  await tab.click("Net survey");
  await tab.click(".plot", 58 / 96, 46 / 64);
  await tab.click("Drop float");
  await tab.until(() => !document.querySelector(".news").innerText.startsWith("Drifting"));
  await tab.click(".plot", 48 / 96, 30 / 64);
  await tab.expectToComeBack("a net survey's day");
  assert.equal(await tab.text(".stock"), "4 floats left");

  for (const button of ["Flint Haven", "This is the nursery", "Name it"]) await tab.click(button);
  await tab.windTo(0.25);
  const time = await tab.text(".player");
  assert.match(time, /^Play\s+Tide 3,/);
  await tab.expectToComeBack("a paused night");
  assert.equal(await tab.text(".player"), time);
});

await inBrowser(async (tab) => {
  for (const button of ["Gorse Hole", "Zoom in"]) await tab.click(button);
  await tab.expectToComeBack("a zoomed chart with an aim");

  for (const button of ["This is the nursery", "Name it", "Gorse Hole", "Zoom in"]) {
    await tab.click(button);
  }

  // The night plays through the loss, and is then wound back to the time of the picture.
  await tab.windTo(0.15);
  const before = await tab.stillPicture();
  await tab.click("Play");
  await tab.loseCanvases();
  assert.match(await tab.text(".player"), /^(Pause|Replay)\s+Tide (?!1,)/);
  await tab.windTo(0.15);
  await eventually(async () => (await tab.picture()) === before, "a playing night didn't come back");
});

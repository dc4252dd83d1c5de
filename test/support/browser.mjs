// Opens the built site in Chromium, for the settings that test_tabs doesn't have.
import { spawn } from "node:child_process";
import { once } from "node:events";
import { existsSync, mkdtempSync, readFileSync } from "node:fs";
import { rm } from "node:fs/promises";
import { createServer } from "node:http";
import { tmpdir } from "node:os";
import { extname, join } from "node:path";

const types = { ".html": "text/html", ".js": "text/javascript", ".svg": "image/svg+xml" };

export const sail = (place) => ({ sail: place });
export const handle = (deed, find) => ({ handle: [deed, find] });
export const idleDays = (count) => Array(count).fill(["dock", "sleep"]).flat();

// Runs each of the named tests on one tab, and makes the script fail if any of them does.
export async function runTests(tests) {
  const server = createServer(serve).listen(0, "127.0.0.1");

  // If Chromium dies, nothing is left to wait for, and Node ends with a failure.
  server.unref();
  await once(server, "listening");
  const profile = mkdtempSync(join(tmpdir(), "sweeper-"));
  const chromium = launch(profile);
  const closed = once(chromium, "close");
  const call = connect(chromium);
  try {
    const tab = await openTab(call, `http://127.0.0.1:${server.address().port}/`);
    for (const [title, test] of Object.entries(tests)) {
      try {
        await test(tab);
        console.log(`ok: ${title}`);
      } catch (error) {
        console.log(`failed: ${title}\n${error.message}`);
        process.exitCode = 1;
      }
    }
  } finally {
    // It may go without replying. If it were killed, its helpers would still be writing the profile.
    call("Browser.close");
    await closed;
    server.close();
    await rm(profile, { recursive: true, force: true, maxRetries: 10 });
  }
}

function serve(request, response) {
  const path = join(process.env.SITE, request.url === "/" ? "index.html" : request.url);
  if (!existsSync(path)) return response.writeHead(404).end();
  response.writeHead(200, { "content-type": types[extname(path)] ?? "text/plain" });
  response.end(readFileSync(path));
}

function launch(profile) {
  const flags = ["--headless", "--remote-debugging-pipe", `--user-data-dir=${profile}`];

  // Chromium won't start its sandbox as root, but only whoever runs the tests may choose to go without.
  if (process.env.STET_NO_BROWSER_SANDBOX) flags.push("--no-sandbox");
  return spawn(process.env.CHROME_PATH ?? process.env.CHROME ?? "chromium", flags, {
    stdio: ["ignore", "ignore", "ignore", "pipe", "pipe"],
    timeout: 600_000,
  });
}

// Gives a function that makes a call in the DevTools protocol.
function connect(chromium) {
  const waiting = new Map();
  let lastId = 0;
  let unread = "";
  chromium.stdio[4].setEncoding("utf8").on("data", (text) => {
    const messages = (unread + text).split("\0");
    unread = messages.pop();
    for (const reply of messages.map((message) => JSON.parse(message))) waiting.get(reply.id)?.(reply);
  });

  return (method, params, sessionId) =>
    new Promise((resolve, reject) => {
      const id = ++lastId;
      waiting.set(id, ({ result, error }) => (error ? reject(new Error(error.message)) : resolve(result)));
      chromium.stdio[3].write(JSON.stringify({ id, method, params, sessionId }) + "\0");
    });
}

async function openTab(call, address) {
  const { targetId } = await call("Target.createTarget", { url: "about:blank" });
  const { sessionId } = await call("Target.attachToTarget", { targetId, flatten: true });
  const send = (method, params) => call(method, params, sessionId);

  // Runs a function in the page, so it can use nothing but its arguments.
  async function run(action, ...values) {
    const expression = `(${action})(...${JSON.stringify(values)})`;
    const reply = await send("Runtime.evaluate", { expression, awaitPromise: true, returnByValue: true });
    if (reply.exceptionDetails) throw new Error(reply.exceptionDetails.exception.description);
    return reply.result.value;
  }

  const drawn = () => run(() => new Promise((done) => requestAnimationFrame(() => requestAnimationFrame(done))));

  async function visit(path, selector) {
    await send("Page.navigate", { url: address + path });
    while (!(await run((wanted) => document.querySelector(wanted) !== null, selector))) await drawn();
  }

  const resize = (width, height) =>
    send("Emulation.setDeviceMetricsOverride", { width, height, deviceScaleFactor: 1, mobile: false });
  const setFontSize = (size) => send("Page.setFontSizes", { fontSizes: { standard: size } });

  return {
    run,
    resize,
    setFontSize,

    // Opens a week, without motion. `contrast` is "light" or "dark" for a theme of forced colors.
    async open(save, { width = 1280, height = 800, font = 16, contrast } = {}) {
      await resize(width, height);
      await setFontSize(font);
      await send("Emulation.setEmulatedMedia", {
        features: [
          { name: "prefers-reduced-motion", value: "reduce" },
          { name: "forced-colors", value: contrast ? "active" : "none" },
          { name: "prefers-color-scheme", value: contrast ?? "light" },
        ],
      });
      await visit("icon.svg", ":root");
      await run((text) => localStorage.setItem("voyage", text), JSON.stringify(save));
      await visit("", "main");
      await drawn();
    },

    // Clicks the middle of an element with the mouse, and so hits whatever covers it.
    async click(selector) {
      const point = await run((wanted) => {
        const element = document.querySelector(wanted);
        element.scrollIntoView({ block: "center" });
        const box = element.getBoundingClientRect();
        return { x: box.x + box.width / 2, y: box.y + box.height / 2 };
      }, selector);
      for (const type of ["mousePressed", "mouseReleased"]) {
        await send("Input.dispatchMouseEvent", { type, ...point, button: "left", clickCount: 1 });
      }
      await send("Input.dispatchMouseEvent", { type: "mouseMoved", x: 0, y: 0 });
      await drawn();
    },

    texts: (selector) =>
      run((wanted) => [...document.querySelectorAll(wanted)].map((element) => element.textContent), selector),

    // A PNG of the window, in base64.
    async screenshot() {
      await drawn();
      return (await send("Page.captureScreenshot")).data;
    },
  };
}

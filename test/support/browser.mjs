// Opens the built site in Chromium, for the scripts in test/. They need what Stet's page tests can't
// give: a printout's sheets, a real crash, or code of their own in the page to follow the keyboard's
// focus and see what covers it.
import { spawn } from "node:child_process";
import { once } from "node:events";
import { mkdtemp, readFile, rm } from "node:fs/promises";
import { createServer } from "node:http";
import { tmpdir } from "node:os";
import { extname, join } from "node:path";

const types = { ".html": "text/html", ".js": "text/javascript", ".svg": "image/svg+xml" };
const keyCodes = { Tab: 9, ArrowRight: 39 };

async function serve(folder) {
  const server = createServer(async (request, response) => {
    const { pathname } = new URL(request.url, "http://site");
    const file = join(folder, pathname === "/" ? "index.html" : pathname);
    const body = await readFile(file).catch(() => null);
    response.writeHead(body ? 200 : 404, { "content-type": types[extname(file)] ?? "text/plain" });
    response.end(body);
  });
  await once(server.listen(0, "127.0.0.1"), "listening");
  return server;
}

// The DevTools protocol, over the pipes 3 and 4, where each message ends with a zero byte.
function connect(chromium) {
  const waiting = new Map();
  let unread = "", lastId = 0;
  chromium.stdio[4].setEncoding("utf8").on("data", (text) => {
    const messages = (unread + text).split("\0");
    unread = messages.pop();
    for (const message of messages.map((json) => JSON.parse(json))) waiting.get(message.id)?.(message);
  });
  return (method, params = {}, sessionId) =>
    new Promise((resolve, reject) => {
      waiting.set(++lastId, ({ error, result }) => error ? reject(Error(error.message)) : resolve(result));
      chromium.stdio[3].write(JSON.stringify({ id: lastId, method, params, sessionId }) + "\0");
    });
}

// Runs `steps` on a tab of its own, with nothing saved.
export const withPage = (steps) =>
  withProfile((start) => start(async (browser) => steps(await browser.openTab())));

// Gives `steps` a function that starts Chromium, each time with what the last one left on the disk.
export async function withProfile(steps) {
  const server = await serve(process.env.SITE);
  const profile = await mkdtemp(join(tmpdir(), "lessons-"));
  const url = `http://127.0.0.1:${server.address().port}/`;
  try {
    await steps((session) => withBrowser(profile, url, session));
  } finally {
    server.close();
    await rm(profile, { recursive: true, force: true, maxRetries: 5 });
  }
}

async function withBrowser(profile, url, session) {
  const flags = ["--headless", "--remote-debugging-pipe", `--user-data-dir=${profile}`];
  if (process.getuid() === 0) flags.push("--no-sandbox"); // Chromium won't start as root with it.
  const chromium = spawn(process.env.CHROME_PATH || "chromium", flags, {
    stdio: ["ignore", "ignore", "ignore", "pipe", "pipe"],
    detached: true, // Its processes get a group of their own, so that a crash can take them all.
    timeout: 300_000,
  });
  const closed = once(chromium, "close");
  const send = connect(chromium);
  let end = () => send("Browser.close");
  const browser = {
    async openTab() {
      const { targetId } = await send("Target.createTarget", { url: "about:blank" });
      const { sessionId } = await send("Target.attachToTarget", { targetId, flatten: true });
      const page = pageFor((method, params) => send(method, params, sessionId));
      await page.send("Page.navigate", { url });
      return page;
    },
    endInCrash() {
      end = () => process.kill(-chromium.pid, "SIGKILL");
    },
  };
  try {
    await Promise.race([session(browser), closed.then(() => Promise.reject(Error("Chromium has stopped")))]);
  } finally {
    end();
    await closed;
  }
}

function pageFor(send) {
  // Calls a function in the page, until it gives something.
  async function until(find, ...values) {
    const expression = `(${find})(...${JSON.stringify(values)})`;
    for (let tries = 0; tries < 400; tries++) {
      const { result } = await send("Runtime.evaluate", { expression, returnByValue: true });
      if (result.value) return result.value;
      await new Promise((resolve) => setTimeout(resolve, 50));
    }
    throw Error(`the page never answered ${expression}`);
  }

  const click = (label) =>
    until((label) => {
      const control = [...document.querySelectorAll("button, input")].find(
        (control) => (control.ariaLabel ?? control.closest("label, button")?.textContent.trim()) === label
      );
      if (!control || control.disabled) return false;
      control.click();
      return true;
    }, label);

  const texts = (selector) =>
    until((selector) => {
      const found = [...document.querySelectorAll(selector)].map((element) => element.textContent);
      return found.length > 0 && found;
    }, selector);

  async function press(key, { shift = false } = {}) {
    for (const type of ["keyDown", "keyUp"]) {
      await send("Input.dispatchKeyEvent", { type, key, windowsVirtualKeyCode: keyCodes[key], modifiers: shift ? 8 : 0 });
    }
  }

  const print = async (paper = {}) => Buffer.from((await send("Page.printToPDF", paper)).data, "base64");
  return { send, until, click, texts, press, print };
}

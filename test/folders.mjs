#!/usr/bin/env node
// Serves the built site at the top of one site and in folders of others, and follows a link to each
// in Chromium. A page test can't do this, since its tab is only served the site at the top.
import assert from "node:assert/strict";
import { spawn } from "node:child_process";
import { once } from "node:events";
import { mkdtemp, readFile, rm } from "node:fs/promises";
import { createServer } from "node:http";
import { tmpdir } from "node:os";
import { extname, join } from "node:path";
import { setTimeout as sleep } from "node:timers/promises";

const types = { ".html": "text/html", ".js": "text/javascript", ".svg": "image/svg+xml" };

// Anything outside the folder is missing, as it would be on a real host.
async function serve(folder) {
  const missed = [];
  const server = createServer(async (request, response) => {
    const path = request.url.split("?")[0];
    const name = path.slice(folder.length) || "index.html";
    const file =
      path.startsWith(folder) && (await readFile(join(process.env.SITE, name)).catch(() => null));
    if (!file) missed.push(path);
    response.writeHead(file ? 200 : 404, { "content-type": types[extname(name)] ?? "text/plain" });
    response.end(file || "");
  });

  await once(server.listen(0, "127.0.0.1").unref(), "listening");
  return { origin: `http://127.0.0.1:${server.address().port}`, missed };
}

// Chromium takes commands on one pipe and answers on another, and exits when they're closed.
const profile = await mkdtemp(join(tmpdir(), "folders-"));
const chromium = spawn(
  process.env.CHROME_PATH ?? "chromium",
  ["--headless", "--no-sandbox", "--remote-debugging-pipe", `--user-data-dir=${profile}`],
  { stdio: ["ignore", "ignore", "ignore", "pipe", "pipe"], timeout: 300_000 },
);
const exited = once(chromium, "exit");

const waiting = new Map();
let unread = "";
chromium.stdio[4].setEncoding("utf8").on("data", (text) => {
  const messages = (unread + text).split("\0");
  unread = messages.pop();
  for (const message of messages.map((it) => JSON.parse(it))) waiting.get(message.id)?.(message);
});

function send(method, params, sessionId) {
  const id = waiting.size + 1;
  chromium.stdio[3].write(JSON.stringify({ id, method, params, sessionId }) + "\0");
  return new Promise((resolve) => waiting.set(id, (message) => resolve(message.result)));
}

async function open(url) {
  const { targetId } = await send("Target.createTarget", { url });
  const { sessionId } = await send("Target.attachToTarget", { targetId, flatten: true });
  const run = async (expression) => {
    const options = { expression, awaitPromise: true, userGesture: true };
    return (await send("Runtime.evaluate", options, sessionId))?.result.value;
  };

  const expect = async (expression) => {
    for (let tries = 0; (await run(expression)) !== true; tries++) {
      const screen = await run("document.body?.innerText");
      assert(tries < 200, `${url}: expected ${expression}, but the page shows: ${screen}`);
      await sleep(100);
    }
  };

  // The pause keeps the page from taking two presses for a double one.
  const click = async (label) => {
    await sleep(600);
    await run(`[...document.querySelectorAll("button")]
      .find((it) => (it.ariaLabel ?? it.innerText.trim()) == "${label}").click()`);
  };

  const fill = (selector, value) =>
    run(`{
      const field = document.querySelector("${selector}");
      const option = [...(field.options ?? [])].find((it) => it.text == "${value}");
      field.value = option?.value ?? "${value}";
      for (const type of ["input", "change"]) field.dispatchEvent(new Event(type, { bubbles: true }));
    }`);

  const load = async (step) => {
    await run(`window.is_stale = true; ${step}`);
    await expect("!window.is_stale");
  };

  const shows = (text) => expect(`document.body.innerText.includes("${text}")`);
  return { run, expect, click, fill, load, shows };
}

async function copy_link(tab, evening) {
  await tab.shows(`Evening ${evening}`);
  await tab.click(`Evening ${evening}`);
  await tab.click("Copy a link");
  await tab.shows("The link was copied.");
  return tab.run("navigator.clipboard.readText()");
}

async function play_in(folder, { file = "", query = "?from=chat&evening=7", left = "" } = {}) {
  const { origin, missed } = await serve(folder);
  const plain = origin + folder + file;
  await send("Browser.grantPermissions", {
    origin,
    permissions: ["clipboardReadWrite", "clipboardSanitizedWrite"],
  });

  // The link opens its evening, with the icon, and then leaves the address.
  const tab = await open(plain + query);
  await tab.shows("Evening 7");
  await tab.expect(`location.href == "${plain}${left}"`);
  await tab.expect(`Object.assign(new Image(), { src: document.querySelector("[rel=icon]").href })
    .decode().then(() => true)`);

  await tab.load("location.reload()");
  await tab.shows("Evening 7");
  await tab.click("Ball: white");
  await tab.fill("select", "is pocketed");
  await tab.click("Add");
  await tab.shows("True in 67 of his 400 shots\\n9 teeth");
  assert.equal(await copy_link(tab, 7), `${plain}?evening=7`);

  // After starting afresh, a reload doesn't go back to the link's evening.
  await tab.fill("dialog input", "52");
  await tab.click("Start afresh");
  await tab.load("location.reload()");
  await tab.shows("Evening 52");

  // A copied link keeps the page's path, and drops the rest of its address.
  for (const rest of ["?from=chat#top", "?from=chat&evening=52"]) {
    await tab.load(`location.assign("${plain}${rest}")`);
    assert.equal(await copy_link(tab, 52), `${plain}?evening=52`);
  }

  assert.deepEqual(missed, []);
}

try {
  await play_in("/", { query: "?evening=7" });
  await play_in("/games/crocodile/", { query: "?evening=7" });
  await play_in("/games/my%20crocodile/");
  await play_in("/games/", { file: "index.html" });

  // A path that begins with two slashes only has its query emptied.
  await play_in("//", { left: "?" });
} finally {
  send("Browser.close");
  await exited;
  await rm(profile, { recursive: true, force: true, maxRetries: 5 });
}

// Drives Chromium for the scripts in this folder. It has no #! line, so it isn't run as one.
import assert from "node:assert/strict";
import { spawn } from "node:child_process";
import { mkdtemp, rm } from "node:fs/promises";
import { tmpdir } from "node:os";
import { join } from "node:path";
import { setTimeout as sleep } from "node:timers/promises";

// Chromium keeps its sandbox unless it can't have one. It won't start as root with it on, and some
// containers allow none, which is what Stet's own setting is for.
function sandbox_flags() {
  const is_root = process.getuid?.() === 0;
  if (!is_root && process.env.STET_NO_BROWSER_SANDBOX !== "1") return [];
  const reason = is_root ? "root can't have one" : "STET_NO_BROWSER_SANDBOX is set";
  console.warn(
    `warning: Chromium's sandbox is off, since ${reason}. ` +
      "A page that exploits a bug in Chromium would get your permissions.",
  );
  return ["--no-sandbox"];
}

// Starts Chromium with a new profile, hands it to `use`, and then closes it.
export async function with_chromium(use) {
  const profile = await mkdtemp(join(tmpdir(), "chromium-"));
  const chromium = spawn(
    process.env.CHROME_PATH ?? "chromium",
    ["--headless", ...sandbox_flags(), "--remote-debugging-pipe", `--user-data-dir=${profile}`],
    { stdio: ["ignore", "ignore", "pipe", "pipe", "pipe"], timeout: 300_000 },
  );

  // If it stops early, as it does where it can't make a sandbox, what it printed says why.
  let log = "";
  chromium.on("error", (error) => (log += error.message));
  chromium.stderr.on("data", (text) => (log += text));
  const closed = new Promise((resolve) => chromium.on("close", resolve));
  const stopped = closed.then(() => assert.fail(`Chromium stopped: ${log}`));

  const send = connect(chromium);
  const allow_clipboard = (origin) =>
    send("Browser.grantPermissions", {
      origin,
      permissions: ["clipboardReadWrite", "clipboardSanitizedWrite"],
    });

  try {
    await Promise.race([use({ open: (url) => open_tab(send, url), allow_clipboard }), stopped]);
  } finally {
    send("Browser.close");
    await closed;
    await rm(profile, { recursive: true, force: true, maxRetries: 5 });
  }
}

// Chromium takes commands on one pipe and answers on another, and exits when they're closed.
function connect(chromium) {
  const [commands, answers] = chromium.stdio.slice(3);

  // A pipe breaks only when Chromium stops, and `with_chromium` reports that.
  for (const pipe of [commands, answers]) pipe.on("error", () => {});

  const waiting = new Map();
  let unread = "";
  answers.setEncoding("utf8").on("data", (text) => {
    const messages = (unread + text).split("\0");
    unread = messages.pop();
    for (const message of messages.map((it) => JSON.parse(it))) waiting.get(message.id)?.(message);
  });

  return (method, params, sessionId) => {
    const id = waiting.size + 1;
    commands.write(JSON.stringify({ id, method, params, sessionId }) + "\0");
    return new Promise((resolve) => waiting.set(id, (message) => resolve(message.result)));
  };
}

async function open_tab(send, url) {
  const { targetId } = await send("Target.createTarget", { url });
  const { sessionId } = await send("Target.attachToTarget", { targetId, flatten: true });
  const run = async (expression) => {
    const options = { expression, awaitPromise: true, userGesture: true };
    return (await send("Runtime.evaluate", options, sessionId))?.result.value;
  };

  const expect = async (expression) => {
    for (let tries = 0; (await run(expression)) !== true; tries++) {
      const screen = await run("document.body?.innerText");
      assert(tries < 200, `${url}: expected ${expression}, but the page shows: ${screen}`);
      await sleep(100);
    }
  };

  // The pause keeps the page from taking two presses for a double one.
  const click = async (label) => {
    await sleep(600);
    await run(`[...document.querySelectorAll("button")]
      .find((it) => (it.ariaLabel ?? it.innerText.trim()) == "${label}").click()`);
  };

  const fill = (selector, value) =>
    run(`{
      const field = document.querySelector("${selector}");
      const option = [...(field.options ?? [])].find((it) => it.text == "${value}");
      field.value = option?.value ?? "${value}";
      for (const type of ["input", "change"]) field.dispatchEvent(new Event(type, { bubbles: true }));
    }`);

  const load = async (step) => {
    await run(`window.is_stale = true; ${step}`);
    await expect("!window.is_stale");
  };

  const shows = (text) => expect(`document.body.innerText.includes("${text}")`);
  return { run, expect, click, fill, load, shows };
}

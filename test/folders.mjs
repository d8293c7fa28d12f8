#!/usr/bin/env node
// Serves the built site at the top of one site and in folders of others, and follows a link to each
// in Chromium. A page test can't do this, since its tab is only served the site at the top.
import assert from "node:assert/strict";
import { once } from "node:events";
import { readFile } from "node:fs/promises";
import { createServer } from "node:http";
import { extname, join } from "node:path";
import { with_chromium } from "./chromium.mjs";

const types = { ".html": "text/html", ".js": "text/javascript", ".svg": "image/svg+xml" };

// Anything outside the folder is missing, as it would be on a real host.
async function serve(folder) {
  const missed = [];
  const server = createServer(async (request, response) => {
    const path = request.url.split("?")[0];
    const name = path.slice(folder.length) || "index.html";
    const file =
      path.startsWith(folder) && (await readFile(join(process.env.SITE, name)).catch(() => null));
    if (!file) missed.push(path);
    response.writeHead(file ? 200 : 404, { "content-type": types[extname(name)] ?? "text/plain" });
    response.end(file || "");
  });

  await once(server.listen(0, "127.0.0.1").unref(), "listening");
  return { origin: `http://127.0.0.1:${server.address().port}`, missed };
}

async function copy_link(tab, evening) {
  await tab.shows(`Evening ${evening}`);
  await tab.click(`Evening ${evening}`);
  await tab.click("Copy a link");
  await tab.shows("The link was copied.");
  return tab.run("navigator.clipboard.readText()");
}

async function play_in(browser, { folder, file = "", query = "?from=chat&evening=7", left = "" }) {
  const { origin, missed } = await serve(folder);
  const plain = origin + folder + file;
  await browser.allow_clipboard(origin);

  // The link opens its evening, with the icon, and then leaves the address.
  const tab = await browser.open(plain + query);
  await tab.shows("Evening 7");
  await tab.expect(`location.href == "${plain}${left}"`);
  await tab.expect(`Object.assign(new Image(), { src: document.querySelector("[rel=icon]").href })
    .decode().then(() => true)`);

  await tab.load("location.reload()");
  await tab.shows("Evening 7");
  await tab.click("Ball: white");
  await tab.fill("select", "is pocketed");
  await tab.click("Add");
  await tab.shows("True in 67 of his 400 shots\\n9 teeth");
  assert.equal(await copy_link(tab, 7), `${plain}?evening=7`);

  // After starting afresh, a reload doesn't go back to the link's evening.
  await tab.fill("dialog input", "52");
  await tab.click("Start afresh");
  await tab.load("location.reload()");
  await tab.shows("Evening 52");

  // A copied link keeps the page's path, and drops the rest of its address.
  for (const rest of ["?from=chat#top", "?from=chat&evening=52"]) {
    await tab.load(`location.assign("${plain}${rest}")`);
    assert.equal(await copy_link(tab, 52), `${plain}?evening=52`);
  }

  assert.deepEqual(missed, []);
}

await with_chromium(async (browser) => {
  await play_in(browser, { folder: "/", query: "?evening=7" });
  await play_in(browser, { folder: "/games/crocodile/", query: "?evening=7" });
  await play_in(browser, { folder: "/games/my%20crocodile/" });
  await play_in(browser, { folder: "/games/", file: "index.html" });

  // A path that begins with two slashes only has its query emptied.
  await play_in(browser, { folder: "//", left: "?" });
});

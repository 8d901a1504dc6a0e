#!/usr/bin/env node
// Opens several links at the same instant in Chromium, as "Open all" does with bookmarks. A page
// test can't, since its tabs take turns.
import assert from "node:assert/strict";
import { spawn } from "node:child_process";
import { once } from "node:events";
import { mkdtempSync, readFileSync, rmSync } from "node:fs";
import { createServer } from "node:http";
import { tmpdir } from "node:os";
import { extname, join } from "node:path";
import { setTimeout as sleep } from "node:timers/promises";

const unfinished = [
  { number: 3, box: "round-the-lake", track: "SULLLL", unaided: true },
  { number: 6, box: "spiral", track: "SULL", unaided: true },
];

const finished = [
  ["first-climb", "SULLSLLSDLLSLL"],
  ["last-gap", "SLLLUULSDDLLLLLRRRLL"],
  ["round-the-lake", "SULLLLRRLLULLDSLLD"],
  ["over-and-under", "SSLRRRURRRUSRSLLDLLLLD"],
  ["short-measure", "SLLLUsLLLLLURUsRRRDSDRRRRD"],
  ["spiral", "SLLLUSLLLLULSLLUSLLSSDLLSDLSLD"],
  ["summit", "SSULLsLLLULUsLLLLLRULLLDSSRDLLLLLDDR"],
].map(([box, track], i) => ({ number: i + 1, box, track, unaided: i % 2 == 0, finished: true }));

const types = { ".html": "text/html", ".js": "text/javascript", ".css": "text/css" };
const server = createServer((request, response) => {
  const path = new URL(request.url, "http://site").pathname.replace(/\/$/, "/index.html");
  try {
    const body = readFileSync(join(process.env.SITE, path));
    response.writeHead(200, { "content-type": types[extname(path)] ?? "text/plain" }).end(body);
  } catch {
    response.writeHead(404).end();
  }
});
await once(server.listen(0, "127.0.0.1"), "listening");
const site = `http://127.0.0.1:${server.address().port}/`;

const profile = mkdtempSync(join(tmpdir(), "railway-"));
const chromium = spawn(
  process.env.CHROME_PATH ?? process.env.CHROME ?? "chromium",
  [
    "--headless", "--no-sandbox", "--remote-debugging-pipe", `--user-data-dir=${profile}`,
    "--disable-background-networking", "--force-prefers-reduced-motion",
  ],
  { stdio: ["ignore", "ignore", "ignore", "pipe", "pipe"], timeout: 240_000 },
);

// Chromium's debugging protocol is JSON, with a zero byte after each message.
const waiting = [];
let unread = "";
chromium.stdio[4].setEncoding("utf8").on("data", (text) => {
  const messages = (unread + text).split("\0");
  unread = messages.pop();
  for (const message of messages.map((it) => JSON.parse(it))) waiting[message.id]?.(message.result);
});
chromium.on("exit", () => {
  rmSync(profile, { recursive: true, force: true, maxRetries: 10 });
  server.close().closeAllConnections();
});

function send(method, params, sessionId) {
  return new Promise((resolve) => {
    const id = waiting.push(resolve) - 1;
    chromium.stdio[3].write(`${JSON.stringify({ id, method, params, sessionId })}\0`);
  });
}

// Returns a way to run a function in the tab, once the page has dealt with its link.
async function openTab(browserContextId, query) {
  const { targetId } = await send("Target.createTarget", { url: site + query, browserContextId });
  const { sessionId } = await send("Target.attachToTarget", { targetId, flatten: true });
  const run = async (code, argument) => {
    const call = { expression: `(${code})(${argument})`, returnByValue: true };
    return (await send("Runtime.evaluate", call, sessionId))?.result.value;
  };
  while (!(await run(() => !location.search && !!document.querySelector(".strip")))) await sleep(50);
  return run;
}

function readOpenBox() {
  const letters = {
    "left curve": "L", "right curve": "R", "straight": "S", "short straight": "s",
    "ramp up": "U", "ramp down": "D",
  };
  const pieces = [...document.querySelectorAll(".laid-piece")];
  const box = document.querySelector(".shelf [aria-pressed=true]");
  return {
    number: Number(box.textContent),
    track: pieces.map((piece) => letters[piece.ariaLabel.split(", ")[1]]).join(""),
    standing: box.ariaLabel.split(", ")[1] ?? "",
    isHelped: document.querySelector(".star-note")?.textContent.startsWith("Start over") ?? false,
  };
}

function canUndo() {
  return [...document.querySelectorAll("button:enabled")].some((it) => it.textContent == "Undo");
}

function expected({ number, track, unaided, finished }) {
  const standing = !finished ? "" : unaided ? "finished unaided" : "finished";
  return { number, track, standing, isHelped: !unaided };
}

async function openAll(links) {
  const { browserContextId } = await send("Target.createBrowserContext", {});
  const tabs = await Promise.all(links.map(({ box, track, unaided }) =>
    openTab(browserContextId, `?box=${box}&track=${track}${unaided ? "&unaided=1" : ""}`)));

  // The tabs need a moment to hear from each other.
  await sleep(1000);
  const later = await openTab(browserContextId, "");
  for (const [i, link] of links.entries()) {
    assert.deepEqual(await tabs[i](readOpenBox), expected(link));
    assert.ok(await tabs[i](canUndo));
    await later((number) => document.querySelectorAll(".shelf button")[number - 1].click(), link.number);
    assert.deepEqual(await later(readOpenBox), expected(link));
  }

  await send("Target.disposeBrowserContext", { browserContextId });
}

try {
  for (let round = 0; round < 3; round++) {
    await openAll(unfinished);
    await openAll(finished);
  }
} finally {
  send("Browser.close");
  await once(chromium, "exit");
}

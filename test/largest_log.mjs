#!/usr/bin/env node
// Opens a log of exactly 150 MB in the built page, previews a cap on it, picks a worker, and then
// opens one that's a byte longer. A page test can't be handed a file that large, so this drives
// Chromium itself.
import assert from "node:assert/strict";
import { spawn } from "node:child_process";
import { once } from "node:events";
import fs from "node:fs";
import http from "node:http";
import os from "node:os";
import path from "node:path";
import { setTimeout as sleep } from "node:timers/promises";

const mostBytes = 150_000_000;
const patience = 5 * 60_000;

// Each of 100 sites has a diary, whose every page is new and is linked from the one before.
// Seven workers take turns. Returns how many fetches it wrote.
function writeLog(file) {
  const address = (n) => `https://site${n % 100}.example/diary/${Math.floor(n / 100)}/the-day-in-full`;
  const lines = ["time,url,referrer,fingerprint,worker\n"];
  let size = lines[0].length;
  for (let n = 0; size < mostBytes - 1000; n++) {
    const referrer = n < 100 ? "" : address(n - 100);
    const fingerprint = String(n).padStart(62, "0");
    lines.push(`${1791158400 + n},${address(n)},${referrer},${fingerprint},${n % 7}\n`);
    size += lines.at(-1).length;
  }

  fs.writeFileSync(file, lines.join("").padEnd(mostBytes, "\n"));
  return lines.length - 1;
}

function serveSite() {
  const types = { ".html": "text/html", ".js": "text/javascript", ".css": "text/css" };
  const server = http.createServer((request, response) => {
    const { pathname } = new URL(request.url, "http://127.0.0.1");
    const file = path.join(process.env.SITE, pathname === "/" ? "index.html" : pathname);
    if (!fs.existsSync(file)) return response.writeHead(404).end();
    response.writeHead(200, { "content-type": types[path.extname(file)] ?? "text/plain" });
    response.end(fs.readFileSync(file));
  });

  return server.listen(0, "127.0.0.1");
}

function startChromium(profile) {
  const flags = ["--headless", "--remote-debugging-pipe", `--user-data-dir=${profile}`];
  if (process.getuid() === 0) flags.push("--no-sandbox"); // It won't start as root otherwise.
  const program = process.env.CHROME ?? process.env.CHROME_PATH ?? "chromium";
  const stdio = ["ignore", "ignore", "pipe", "pipe", "pipe"];
  return spawn(program, flags, { stdio, timeout: patience });
}

// Returns a function that makes one call of the DevTools protocol.
function connect(chromium) {
  const waiting = new Map();
  let unread = "";
  chromium.stdio[4].setEncoding("utf8").on("data", (chunk) => {
    const messages = (unread + chunk).split("\0");
    unread = messages.pop();
    for (const reply of messages.map((it) => JSON.parse(it))) waiting.get(reply.id)?.(reply);
  });

  chromium.on("exit", () => waiting.forEach((answer) => answer({ error: "Chromium has gone" })));
  return async (method, params, sessionId) => {
    const id = waiting.size + 1;
    chromium.stdio[3].write(`${JSON.stringify({ id, method, params, sessionId })}\0`);
    const reply = await new Promise((resolve) => waiting.set(id, resolve));
    assert.equal(reply.error, undefined);
    return reply.result;
  };
}

async function openTab(call, url) {
  const { targetId } = await call("Target.createTarget", { url });
  const { sessionId } = await call("Target.attachToTarget", { targetId, flatten: true });
  const run = async (expression) => (await call("Runtime.evaluate", { expression }, sessionId)).result;
  const until = async (expression) => {
    for (;;) {
      const { value } = await run(expression);
      if (value !== undefined) return value;
      await sleep(100);
    }
  };

  const textOf = (selector) => `document.querySelector("${selector}")?.textContent`;
  return {
    text: (selector) => until(textOf(selector)),

    async preview(pattern, cap) {
      await run(`document.querySelector("[role=tab]:last-of-type").click()`);
      await until(textOf(".preview"));
      for (const [label, text] of [["Cap", cap], ["Pattern to exclude", pattern]]) {
        await run(`document.querySelector("[aria-label='${label}']").focus()`);
        await call("Input.insertText", { text }, sessionId);
      }
    },

    // Waits until the headline names the worker, and gives it.
    async pick(worker) {
      await run(`document.querySelector(".worker-choice select").focus()`);
      await call("Input.dispatchKeyEvent", { type: "char", text: worker }, sessionId);
      return until(`${textOf(".headline")}.match(/^${worker}: .*/)?.[0]`);
    },

    // Waits until the page has opened the file or refused it, and gives the refusal or "".
    async open(file) {
      const { objectId } = await run(`document.querySelector("input[type=file]")`);
      await call("DOM.setFileInputFiles", { files: [file], objectId }, sessionId);
      return until(`${textOf(".source")} === "${path.basename(file)}" ? "" : ${textOf(".alert span")}`);
    },
  };
}

const folder = fs.mkdtempSync(path.join(os.tmpdir(), "largest-log-"));
const server = serveSite();
const chromium = startChromium(path.join(folder, "profile"));

// Its helpers may write to the profile after it has exited. They share its stderr, so "close" waits
// for them too.
chromium.stderr.resume();
const hasExited = once(chromium, "close");
const call = connect(chromium);
try {
  await once(server, "listening");
  const tab = await openTab(call, `http://127.0.0.1:${server.address().port}/`);
  await tab.text(".headline");

  const [largest, larger] = [path.join(folder, "largest.csv"), path.join(folder, "larger.csv")];
  const fetches = writeLog(largest);
  const count = fetches.toLocaleString("en-US");
  assert.equal(await tab.open(largest), "");
  const headline = await tab.text(".headline");
  assert.match(headline, new RegExp(`^${count} fetches in .* found ${count} new pages\\. No traps`));

  // Ten days of each diary are let through, and it would take every day to keep every page.
  await tab.preview("*/diary/**", "10");
  assert.equal(await tab.text(".preview .figures dd"), (fetches - 1000).toLocaleString("en-US"));
  assert.equal(
    await tab.text(".safe-cap p"),
    `The safe cap is ${Math.ceil(fetches / 100)}, and would save no fetch.`,
  );

  const own = Math.floor(fetches / 7).toLocaleString("en-US");
  const ownHeadline = `6: ${own} fetches found ${own} new pages. Traps wasted 0% of its fetches.`;
  assert.equal(await tab.pick("6"), ownHeadline);
  assert.equal(await tab.text(".preview .figures dd"), (fetches - 1000).toLocaleString("en-US"));

  fs.renameSync(largest, larger);
  fs.appendFileSync(larger, "\n");
  assert.equal(
    await tab.open(larger),
    "larger.csv wasn't opened. It's over 150 MB, so split it into shorter stretches.",
  );
  assert.equal(await tab.text(".source"), "largest.csv");
  assert.equal(await tab.text(".headline"), ownHeadline);
  console.log(`150 MB opened, with ${count} fetches, and a byte more was refused.`);
} finally {
  chromium.kill();
  await hasExited;
  server.close();
  fs.rmSync(folder, { recursive: true, maxRetries: 10 });
}

#!/usr/bin/env node
// The first tap on a touch screen is heard. A page test can't see the sound's state, so this taps
// the built site in Chromium, and listens to what its DevTools say of the page's audio.
import assert from "node:assert/strict";
import { spawn } from "node:child_process";
import { once } from "node:events";
import { mkdtemp, readFile, rm } from "node:fs/promises";
import { createServer } from "node:http";
import { tmpdir } from "node:os";
import { extname, join } from "node:path";
import { setTimeout as sleep } from "node:timers/promises";

const types = { ".html": "text/html", ".js": "text/javascript", ".css": "text/css" };

const server = createServer(async (request, response) => {
  const file = request.url === "/" ? "index.html" : request.url;
  const body = await readFile(join(process.env.SITE, file)).catch(() => null);
  response.writeHead(body ? 200 : 404, { "content-type": types[extname(file)] ?? "text/plain" });
  response.end(body);
});
await once(server.listen(0, "127.0.0.1"), "listening");

const profile = await mkdtemp(join(tmpdir(), "first-tap-"));
const chromium = spawn(
  process.env.CHROME_PATH ?? process.env.CHROME ?? "chromium",
  [
    "--headless",
    "--no-sandbox",
    "--disable-background-networking",
    "--remote-debugging-pipe",
    "--autoplay-policy=document-user-activation-required",
    `--user-data-dir=${profile}`,
  ],
  { stdio: ["ignore", "ignore", "ignore", "pipe", "pipe"], timeout: 120_000 },
);
const closed = once(chromium, "exit");

// Each message on the pipe is JSON, and ends with a zero byte.
const replies = new Map();
let unread = "";
let audioState = "none";
chromium.stdio[4].setEncoding("utf8").on("data", (chunk) => {
  const messages = (unread + chunk).split("\0");
  unread = messages.pop();
  for (const message of messages.map((text) => JSON.parse(text))) {
    if (message.id) replies.set(message.id, message);
    audioState = message.params?.context?.contextState ?? audioState;
  }
});

async function until(what, find) {
  for (const deadline = Date.now() + 30_000; Date.now() < deadline; await sleep(20)) {
    const found = await find();
    if (found) return found;
  }
  assert.fail(`Waited in vain for ${what}. The sound's state is "${audioState}".`);
}

let lastId = 0;
let sessionId;
async function send(method, params = {}) {
  const id = ++lastId;
  chromium.stdio[3].write(JSON.stringify({ id, sessionId, method, params }) + "\0");
  const reply = await until(`a reply to ${method}`, () => replies.get(id));
  assert.ifError(reply.error);
  return reply.result;
}

async function evaluate(expression) {
  return (await send("Runtime.evaluate", { expression, returnByValue: true })).result.value;
}

try {
  const { targetId } = await send("Target.createTarget", { url: "about:blank" });
  ({ sessionId } = await send("Target.attachToTarget", { targetId, flatten: true }));
  await send("Emulation.setTouchEmulationEnabled", { enabled: true });
  await send("WebAudio.enable");
  await send("Page.navigate", { url: `http://127.0.0.1:${server.address().port}/` });
  const desk = await until("the desk", () =>
    evaluate(`document.querySelector("#surface")?.getBoundingClientRect().toJSON()`),
  );

  const finger = { x: desk.x + desk.width / 2, y: desk.y + desk.height / 2 };
  await send("Input.dispatchTouchEvent", { type: "touchStart", touchPoints: [finger] });
  await until("the press to make a noise", () => audioState !== "none");

  // If the browser allowed sound this early, the rest would show nothing.
  await sleep(200);
  assert.equal(audioState, "suspended");

  await send("Input.dispatchTouchEvent", { type: "touchEnd", touchPoints: [] });
  await until("the sound to resume as the finger lifts", () => audioState === "running");
} finally {
  chromium.kill();
  await closed;
  server.close();
  await rm(profile, { recursive: true, force: true, maxRetries: 10 });
}

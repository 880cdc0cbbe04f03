#!/usr/bin/env node
// Checks that selected words can be read. A page test can't see colors, so this drives the built
// page in Chromium.
import { spawn } from "node:child_process";
import { once } from "node:events";
import { existsSync, mkdtempSync, readFileSync, rmSync } from "node:fs";
import { createServer } from "node:http";
import { tmpdir } from "node:os";
import { extname, join } from "node:path";
import { setTimeout as sleep } from "node:timers/promises";

const leastContrast = 4.5;
const types = { ".html": "text/html", ".js": "text/javascript", ".css": "text/css" };

const server = createServer((request, response) => {
  const file = join(process.env.SITE, request.url === "/" ? "index.html" : request.url);
  if (!existsSync(file)) return response.writeHead(404).end();
  response.writeHead(200, { "content-type": types[extname(file)] ?? "" }).end(readFileSync(file));
}).listen(0, "127.0.0.1");
await once(server, "listening");

// It only opens this page, and its sandbox can't start as root.
const profile = mkdtempSync(join(tmpdir(), "selection-"));
const chromium = spawn(
  process.env.CHROME_PATH ?? process.env.CHROME ?? "chromium",
  ["--headless", "--no-sandbox", "--remote-debugging-pipe", "--window-size=1400,900", `--user-data-dir=${profile}`],
  { stdio: ["ignore", "ignore", "ignore", "pipe", "pipe"], timeout: 120_000 },
);

const waiting = new Map();
let unread = "", sessionId;
chromium.stdio[4].setEncoding("utf8").on("data", (text) => {
  const messages = (unread + text).split("\0");
  unread = messages.pop();
  for (const message of messages.map((it) => JSON.parse(it))) waiting.get(message.id)?.(message);
});

async function send(method, params = {}) {
  const id = waiting.size + 1;
  chromium.stdio[3].write(`${JSON.stringify({ id, method, params, sessionId })}\0`);
  const { result, error } = await new Promise((resolve) => waiting.set(id, resolve));
  if (error || result.exceptionDetails) throw Error(JSON.stringify(error ?? result.exceptionDetails));
  return result;
}

async function inPage(action, ...values) {
  const expression = `(${action})(...${JSON.stringify(values)})`;
  return (await send("Runtime.evaluate", { expression, returnByValue: true })).result.value;
}

async function waitFor(selector) {
  for (let tries = 0; !(await inPage((it) => document.querySelector(it) !== null, selector)); tries++) {
    if (tries === 600) throw Error(`the page never showed ${selector}`);
    await sleep(50);
  }
}

// Runs in the page. Gives each selected run of text, and its contrast with its highlight.
function selectedRuns() {
  const canvas = new OffscreenCanvas(1, 1).getContext("2d");
  const luminance = (...layers) => {
    for (const color of layers) {
      canvas.fillStyle = color;
      canvas.fillRect(0, 0, 1, 1);
    }

    const [red, green, blue] = [...canvas.getImageData(0, 0, 1, 1).data]
      .map((byte) => byte / 255)
      .map((it) => (it <= 0.04045 ? it / 12.92 : ((it + 0.055) / 1.055) ** 2.4));
    return 0.2126 * red + 0.7152 * green + 0.0722 * blue;
  };

  const runs = [], walker = document.createTreeWalker(document.body, NodeFilter.SHOW_TEXT);
  while (walker.nextNode()) {
    const node = walker.currentNode, element = node.parentElement;
    if (!node.data.trim() || !element.checkVisibility() || !getSelection().containsNode(node, true)) continue;
    const { color, backgroundColor } = getComputedStyle(element, "::selection");
    const paper = getComputedStyle(document.body).backgroundColor;
    const [ink, highlight] = [luminance(paper, backgroundColor, color), luminance(paper, backgroundColor)];
    const contrast = (Math.max(ink, highlight) + 0.05) / (Math.min(ink, highlight) + 0.05);
    runs.push({ tag: element.localName, text: node.data, contrast });
  }

  return runs;
}

// `tags` are those that the selection has to have words in.
async function expectReadable(what, tags) {
  const runs = await inPage(selectedRuns);
  const missing = tags.find((tag) => !runs.some((run) => run.tag === tag));
  if (missing) throw Error(`${what}: nothing is selected in a <${missing}>`);
  const faint = runs.find((run) => run.contrast < leastContrast);
  if (faint) {
    console.error(`${what}: "${faint.text}" has a contrast of ${faint.contrast.toFixed(2)}`);
    process.exitCode = 1;
  }
}

async function selectArticle() {
  await waitFor("#article");
  await inPage(() => document.querySelector("#article").focus());
  await send("Input.dispatchKeyEvent", { type: "keyDown", key: "a", code: "KeyA", modifiers: 2 });
  await waitFor(".pick-bar");
}

async function click(selector) {
  await waitFor(selector);
  await inPage((it) => document.querySelector(it).click(), selector);
}

async function dragAcross(selector) {
  await waitFor(selector);
  const box = await inPage((it) => document.querySelector(it).getClientRects()[0].toJSON(), selector);
  for (const [type, x] of [["mousePressed", box.left + 1], ["mouseMoved", box.right - 1], ["mouseReleased", box.right - 1]]) {
    await send("Input.dispatchMouseEvent", { type, x, y: box.y + box.height / 2, button: "left", clickCount: 1 });
  }
}

try {
  const { targetId } = await send("Target.createTarget", { url: "about:blank" });
  ({ sessionId } = await send("Target.attachToTarget", { targetId, flatten: true }));
  for (const theme of ["light", "dark"]) {
    await send("Emulation.setEmulatedMedia", { features: [{ name: "prefers-color-scheme", value: theme }] });
    await send("Page.navigate", { url: `http://127.0.0.1:${server.address().port}/` });
    await selectArticle();
    await expectReadable(`${theme}, the article`, ["mark", "i", "b"]);
    await click("[aria-label='Claim 6: Contradicted']");
    await click(".excerpt .link");
    await dragAcross("#source mark");
    await expectReadable(`${theme}, an excerpt`, ["mark"]);
    await inPage(() => getSelection().selectAllChildren(document.body));
    await expectReadable(`${theme}, the whole page`, ["h1", "blockquote", "span"]);
  }
} finally {
  server.close();
  server.closeAllConnections();
  sessionId = undefined;
  await Promise.all([once(chromium, "exit"), send("Browser.close")]);
  rmSync(profile, { recursive: true, force: true, maxRetries: 5 });
}

#!/usr/bin/env node
// Plays the built page with forced colors, in a dark theme and a light one, and measures the
// contrast of what's on the screen. It drives Chromium itself, since a page test can't force colors.
// The pictures are left in tmp/screenshots.
import { spawn } from "node:child_process";
import { once } from "node:events";
import fs from "node:fs";
import http from "node:http";
import os from "node:os";
import path from "node:path";

// This is the least that WCAG asks of a mark or of large text.
const leastContrast = 3;
const marks = ".trace, .legend li, .piece";

const types = { ".html": "text/html", ".js": "text/javascript", ".css": "text/css" };
const server = http.createServer((request, response) => {
  const name = new URL(request.url, "http://localhost").pathname.replace(/\/$/, "/index.html");
  fs.readFile(path.join(process.env.SITE, name), (error, body) => {
    response.writeHead(error ? 404 : 200, { "content-type": types[path.extname(name)] ?? "" });
    response.end(body);
  });
});

await once(server.listen(0, "127.0.0.1"), "listening");

// It opens nothing but this page, and can't have its sandbox when it's run as root.
const profile = fs.mkdtempSync(path.join(os.tmpdir(), "contrast-"));
const chromium = spawn(
  process.env.CHROME_PATH ?? "chromium",
  ["--headless", "--no-sandbox", "--remote-debugging-pipe", `--user-data-dir=${profile}`],
  { stdio: ["ignore", "ignore", "ignore", "pipe", "pipe"], timeout: 300_000 },
);

const waiting = [];
let unread = "", sessionId;
chromium.stdio[4].setEncoding("utf8").on("data", chunk => {
  const messages = (unread + chunk).split("\0");
  unread = messages.pop();
  for (const message of messages.map(text => JSON.parse(text))) waiting[message.id]?.(message);
});

chromium.on("exit", () => waiting.forEach(answer => answer({ error: { message: "Chromium quit" } })));

async function send(method, params = {}) {
  const { result, error } = await new Promise(resolve => {
    const id = waiting.push(resolve) - 1;
    chromium.stdio[3].write(JSON.stringify({ id, sessionId, method, params }) + "\0");
  });

  if (error) throw new Error(`${method}: ${error.message}`);
  return result;
}

// Calls a function in the page.
async function run(code, ...values) {
  const expression = `(${code})(...${JSON.stringify(values)})`;
  const reply = await send("Runtime.evaluate", { expression, awaitPromise: true, returnByValue: true });
  if (reply.exceptionDetails) throw new Error(reply.exceptionDetails.exception.description);
  return reply.result.value;
}

// Waits for the button that has this label, and presses it.
const press = label => run(async label => {
  for (let tries = 0; tries < 300; tries++) {
    const button = [...document.querySelectorAll("button")].find(it => it.textContent === label);
    if (button) return button.click();
    await new Promise(resolve => setTimeout(resolve, 100));
  }

  throw new Error(`there's no "${label}"`);
}, label);

// Opens the page on 2027-03-01, in The Grand, with these floors tested.
async function open(floors, query = "") {
  const hotel = { floors: 30, cards: 3, per_floor: 1, per_trip: 20, per_return: 10 };
  const { identifier } = await send("Page.addScriptToEvaluateOnNewDocument", {
    source: `localStorage.clear();
      localStorage.night = '${JSON.stringify({ hotel, floors })}';
      Date.now = () => Date.UTC(2027, 2, 1, 12) + Math.floor(performance.now());`,
  });

  await send("Page.navigate", { url: `http://127.0.0.1:${server.address().port}/${query}` });
  await run(async () => {
    while (!document.querySelector("main")) await new Promise(requestAnimationFrame);
  });

  await send("Page.removeScriptToEvaluateOnNewDocument", { identifier });
}

async function picture() {
  await run(() => new Promise(resolve => setTimeout(resolve, 300)));
  return (await send("Page.captureScreenshot")).data;
}

// This runs in the page. Each text and mark is compared with the commonest color behind it. A mark's
// pixels are those that differ in a picture that was taken without it.
async function measure(whole, unmarked, marks) {
  const [shown, bare] = await Promise.all([whole, unmarked].map(async png => {
    const image = await createImageBitmap(new Blob([Uint8Array.from(atob(png), c => c.charCodeAt())]));
    const context = new OffscreenCanvas(image.width, image.height).getContext("2d");
    context.drawImage(image, 0, 0);
    return context;
  }));

  const linear = byte => byte <= 10 ? byte / 3294.6 : ((byte / 255 + 0.055) / 1.055) ** 2.4;
  const contrast = (a, b) => (Math.max(a, b) + 0.05) / (Math.min(a, b) + 0.05);
  const most = values => values.reduce((a, b) => Math.max(a, b), 1);
  const commonest = values => [...Map.groupBy(values, it => it)].sort((a, b) => b[1].length - a[1].length)[0][0];
  function luminances(context, { x, y, width, height }) {
    const { data } = context.getImageData(...[x, y, width, height].map(n => n * devicePixelRatio));
    return Array.from({ length: data.length / 4 }, (_, i) =>
      0.2126 * linear(data[4 * i]) + 0.7152 * linear(data[4 * i + 1]) + 0.0722 * linear(data[4 * i + 2]));
  }

  const front = [...document.querySelectorAll("dialog:modal")].at(-1) ?? document.body;
  const isOnScreen = box => box.top >= 0 && box.bottom <= innerHeight;
  const found = [];
  const texts = document.createTreeWalker(front, NodeFilter.SHOW_TEXT), range = new Range();
  while (texts.nextNode()) {
    const { data, parentElement } = texts.currentNode;
    range.selectNode(texts.currentNode);
    const box = range.getClientRects()[0];
    if (!data.trim() || !box || !isOnScreen(box) || parentElement.closest(".sr-only")) continue;
    if (!parentElement.checkVisibility({ opacityProperty: true, visibilityProperty: true })) continue;
    const pixels = luminances(shown, box), behind = commonest(pixels);
    found.push([data.trim(), most(pixels.map(it => contrast(it, behind)))]);
  }

  for (const mark of front.querySelectorAll(marks)) {
    // Only the left edge is free of text.
    const box = mark.getBoundingClientRect();
    if (!isOnScreen(box)) continue;
    if (!mark.matches("path")) box.width = 3;
    const without = luminances(bare, box), behind = commonest(without);
    const pixels = luminances(shown, box).filter((it, i) => it !== without[i]);

    // A line's edges blend with whatever it crosses, so most of a mark has to stand out.
    const ratios = pixels.map(it => contrast(it, behind)).sort((a, b) => a - b);
    found.push([`.${mark.classList[0]}`, ratios[ratios.length >> 1] ?? 1]);
  }

  return found;
}

// Fails for all that's too faint, and for any of `expected` that isn't on the screen.
async function check(name, expected) {
  const setMarks = visibility => run((marks, visibility) => {
    for (const mark of document.querySelectorAll(marks)) mark.style.visibility = visibility;
  }, marks, visibility);

  const whole = await picture();
  fs.mkdirSync("tmp/screenshots", { recursive: true });
  fs.writeFileSync(`tmp/screenshots/${name}.png`, whole, "base64");
  await setMarks("hidden");
  const unmarked = await picture();
  await setMarks("");

  const found = await run(measure, whole, unmarked, marks);
  const faults = [
    ...found.filter(([, ratio]) => ratio < leastContrast).map(([what, ratio]) => `"${what}" ${ratio.toFixed(1)}`),
    ...expected.filter(text => !found.some(([what]) => what.startsWith(text))).map(text => `no "${text}"`),
  ];

  if (faults.length > 0) {
    console.error(`${name}: ${faults.join(", ")}`);
    process.exitCode = 1;
  }
}

async function play(theme) {
  await open([16, 22]);
  await press("Sound");
  await check(`${theme}-night`, ["Sound", "Test floor 19", ".piece"]);
  await press("Start over");
  await check(`${theme}-question`, ["Give it up"]);

  await open([], "?night=never");
  await check(`${theme}-notice`, ["That link can't be opened"]);
  await press("Rules");
  await check(`${theme}-rules`, ["How to play"]);

  await open([16, 22, 18, 20, 19]);
  await press("Name floor 18 as the limit");
  await check(`${theme}-verdict`, ["★", "The limit"]);
  await press("Compare with the best strategy");
  await check(`${theme}-review`, ["limit 18", "182 min", "target 226", "dawn 256", ".trace", ".yours"]);
  await press("Hotels");
  await check(`${theme}-hotels`, ["The Grand", "2027-03-01", "Start this night"]);
  await press("Show the best strategy");
  await check(`${theme}-design`, ["limit 0", ".trace", ".survived"]);
}

try {
  const { targetId } = await send("Target.createTarget", { url: "about:blank" });
  ({ sessionId } = await send("Target.attachToTarget", { targetId, flatten: true }));
  await send("Page.enable");

  // It's tall enough for the whole of the review, or of the directory.
  await send("Emulation.setDeviceMetricsOverride", { width: 1280, height: 1400, deviceScaleFactor: 2, mobile: false });
  for (const theme of ["dark", "light"]) {
    const features = { "forced-colors": "active", "prefers-color-scheme": theme, "prefers-reduced-motion": "reduce" };
    await send("Emulation.setEmulatedMedia", {
      features: Object.entries(features).map(([name, value]) => ({ name, value })),
    });

    await play(theme);
  }
} finally {
  server.close();
  if (chromium.kill()) await once(chromium, "exit");

  // Chromium's helpers may go on writing there for a moment.
  await fs.promises.rm(profile, { recursive: true, force: true, maxRetries: 20 });
}

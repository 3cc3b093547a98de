#!/usr/bin/env node
// Opens the slowest kinds of drawing on the built page in Chromium, steps the limit and flips the
// switch. None of those may keep the page busy for 2 s. Stet's page tests run on a simulated clock,
// so they can't tell. This counts the page's time on the processor, and not its waits for one.
import { spawn } from "node:child_process"
import { mkdtempSync, readFileSync, rmSync } from "node:fs"
import { createServer } from "node:http"
import { tmpdir } from "node:os"
import { join } from "node:path"

const longestPause = 2

// Places and the limit are in meters. The switch is on.
function link(count, placeAt, limit = 10) {
  const bytes = Buffer.alloc(1 + 4 * count, 128 + limit)
  for (let i = 0; i < count; i++) {
    placeAt(i).forEach((meters, k) => bytes.writeUInt16BE(Math.round(meters * 10), 1 + 4 * i + 2 * k))
  }
  return bytes.toString("base64url")
}

const zigzag = (count, width, rise) => link(count, i => [60 + (i % 2) * width, 8 + i * rise])

// The same numbers from 0 to 1 on every run.
let seed = 1
const random = () => (seed = (seed * 48271) % 2147483647) / 2147483647

const drawings = {
  "100 turns, 6 m wide": zigzag(100, 6, 0.4),
  "250 turns, 5 m wide": zigzag(250, 5, 0.2),
  "30 turns, 6 m wide": zigzag(30, 6, 0.5),

  // Each of these loads another part of the correction, and all but the last use up the pen.
  "one long, low hill of shading, to raise": link(800, i => [5 + i * 0.137, 6 + 6 * Math.sin(i / 255) + (i % 2) * 2.5]),
  "a coil of hundreds of hills": link(2000, i => [8 + i * 0.05 + 1.6 * Math.cos(i * 0.63), 7 + i * 0.02 + 1.6 * Math.sin(i * 0.63)]),
  "a ball of scribble": link(400, () => [50 + random() * 14, 30 + random() * 14]),
  "a scribble over the whole park": link(60, () => [4 + random() * 112, 4 + random() * 59]),
  "a stroke at the side, which takes every fresh start": link(2, i => [4 + i * 2, 20 + i * 28.2], 19),
}

const types = { html: "text/html", js: "text/javascript", css: "text/css" }
const server = createServer((request, response) => {
  const name = request.url === "/" ? "index.html" : request.url
  try {
    const body = readFileSync(join(process.env.SITE, name))
    response.writeHead(200, { "content-type": types[name.split(".").pop()] ?? "text/plain" }).end(body)
  } catch {
    response.writeHead(404).end()
  }
}).listen(0, "127.0.0.1")

const profile = mkdtempSync(join(tmpdir(), "coaster-"))
const browser = spawn(
  process.env.CHROME ?? process.env.CHROME_PATH ?? "chromium",
  ["--headless", "--no-sandbox", "--remote-debugging-pipe", `--user-data-dir=${profile}`],
  { stdio: ["ignore", "ignore", "ignore", "pipe", "pipe"], timeout: 600_000 },
)

// Chromium's pipe carries JSON messages, each ended by a zero byte.
const waiting = new Map()
let unread = "", lastId = 0
browser.stdio[4].on("data", chunk => {
  const messages = (unread + chunk).split("\0")
  unread = messages.pop()
  for (const message of messages.map(JSON.parse)) waiting.get(message.id)?.(message)
})

async function send(method, params = {}, sessionId) {
  browser.stdio[3].write(JSON.stringify({ id: ++lastId, method, params, sessionId }) + "\0")
  const reply = await new Promise(resolve => waiting.set(lastId, resolve))
  if (reply.error || reply.result.exceptionDetails) throw new Error(JSON.stringify(reply))
  return reply.result
}

async function pausesFor(code) {
  const { targetId } = await send("Target.createTarget", { url: "about:blank" })
  const { sessionId } = await send("Target.attachToTarget", { targetId, flatten: true })
  const tab = (method, params) => send(method, params, sessionId)
  const run = async expression =>
    (await tab("Runtime.evaluate", { expression, awaitPromise: true })).result.value
  const busyTime = async () =>
    (await tab("Performance.getMetrics")).metrics.find(metric => metric.name === "TaskDuration").value

  // With less motion the car waits, so only the correction and its first picture are counted.
  await tab("Emulation.setEmulatedMedia", { features: [{ name: "prefers-reduced-motion", value: "reduce" }] })
  await tab("Performance.enable", { timeDomain: "threadTicks" })
  await tab("Page.navigate", { url: `http://127.0.0.1:${server.address().port}/` })
  await run(`new Promise(function look(done) { document.querySelector(".rail") ? done() : setTimeout(look, 20, done) })`)

  const pauses = []
  for (const step of [
    `location.hash = "${code}"`,
    `limit.stepUp(); limit.dispatchEvent(new Event("input", { bubbles: true }))`,
    `document.querySelector("[role=switch]").click()`,
  ]) {
    const [address, before] = [await run("location.hash"), await busyTime()]
    await run(`${step}; new Promise(done => setTimeout(() => requestAnimationFrame(() => setTimeout(done)), 100))`)
    pauses.push(await busyTime() - before)
    if (await run("location.hash") === address) throw new Error(`nothing came of ${step}`)
    if (!await run(`!!document.querySelector(".rail") && !document.querySelector(".toast")`)) throw new Error("there's no coaster")
  }

  await send("Target.closeTarget", { targetId })
  return pauses
}

try {
  for (const [name, code] of Object.entries(drawings)) {
    // A busy machine can only slow it down, so a near miss gets a second try.
    let pauses = await pausesFor(code)
    if (Math.floor(Math.max(...pauses) / longestPause) === 1) pauses = await pausesFor(code)
    console.log(`${name}: ${pauses.map(pause => pause.toFixed(2) + " s").join(", ")}`)
    if (Math.max(...pauses) >= longestPause) throw new Error(`${name} froze the page`)
  }
} finally {
  server.close()
  browser.on("close", () => rmSync(profile, { recursive: true, force: true }))
  send("Browser.close")
}

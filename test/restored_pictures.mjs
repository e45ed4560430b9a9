#!/usr/bin/env node
// Wipes every canvas, says that it's restored, as a browser does after resetting its graphics, and
// expects each picture back. A page test can't wipe a canvas, so this drives Chromium itself.
import assert from "node:assert/strict"
import { spawn } from "node:child_process"
import { once } from "node:events"
import { mkdtemp, readFile, rm } from "node:fs/promises"
import { createServer } from "node:http"
import { tmpdir } from "node:os"
import { extname, join } from "node:path"
import { setTimeout as sleep } from "node:timers/promises"

const types = { ".html": "text/html", ".css": "text/css", ".js": "text/javascript" }
const server = createServer(async (request, response) => {
  const { pathname } = new URL(request.url, "http://127.0.0.1")
  const file = pathname == "/" ? "index.html" : pathname
  const body = await readFile(join(process.env.SITE, file)).catch(() => null)
  response.writeHead(body ? 200 : 404, { "content-type": types[extname(file)] ?? "text/plain" })
  response.end(body)
}).listen(0, "127.0.0.1")
await once(server, "listening")

const profile = await mkdtemp(join(tmpdir(), "restored-pictures-"))
const chromium = spawn(
  process.env.CHROME_PATH ?? process.env.CHROME ?? "chromium",
  ["--headless", "--no-sandbox", "--disable-gpu", "--remote-debugging-pipe", `--user-data-dir=${profile}`],
  { stdio: ["ignore", "ignore", "ignore", "pipe", "pipe"], timeout: 300_000 },
)

const awaited = []
let unread = ""
chromium.stdio[4].setEncoding("utf8").on("data", text => {
  const messages = (unread + text).split("\0")
  unread = messages.pop()
  for (const message of messages.map(JSON.parse)) awaited[message.id]?.(message)
})

async function send(method, params, sessionId) {
  const { result, error } = await new Promise(resolve => {
    const id = awaited.push(resolve) - 1
    chromium.stdio[3].write(JSON.stringify({ id, method, params, sessionId }) + "\0")
  })
  assert.equal(error, undefined)
  return result
}

// Opens the page on this save, and returns a function that runs code in it.
async function open(studio, isStill) {
  const { browserContextId } = await send("Target.createBrowserContext")
  const { targetId } = await send("Target.createTarget", { url: "about:blank", browserContextId })
  const { sessionId } = await send("Target.attachToTarget", { targetId, flatten: true })
  const features = [{ name: "prefers-reduced-motion", value: isStill ? "reduce" : "no-preference" }]
  const source = `localStorage.studio = ${JSON.stringify(JSON.stringify(studio))}`
  for (const [method, params] of [
    ["Page.enable"],
    ["Page.addScriptToEvaluateOnNewDocument", { source }],
    ["Emulation.setDeviceMetricsOverride", { width: 1280, height: 800, deviceScaleFactor: 1, mobile: false }],
    ["Emulation.setEmulatedMedia", { features }],
    ["Page.navigate", { url: `http://127.0.0.1:${server.address().port}/` }],
  ]) await send(method, params, sessionId)

  return async code => {
    const params = { expression: `(${code})()`, returnByValue: true, awaitPromise: true }
    const { result, exceptionDetails } = await send("Runtime.evaluate", params, sessionId)
    assert.equal(exceptionDetails, undefined)
    return result.value
  }
}

// These run in the page.
const passFrames = async () => {
  for (let frame = 0; frame < 5; frame++) await new Promise(requestAnimationFrame)
}

const holdWord = () => document.querySelector(".tray button").click()
const openNewPot = () => document.querySelector(".commissions").click()

// A blank picture is null.
const pictures = () => [...document.querySelectorAll("canvas")].map(canvas => {
  const { data } = canvas.getContext("2d").getImageData(0, 0, canvas.width, canvas.height)
  const name = canvas.id || canvas.parentElement.className || canvas.parentElement.tagName
  return { name, image: data.some(byte => byte != 0) ? canvas.toDataURL() : null }
})

const wipe = () => document.querySelectorAll("canvas").forEach(canvas => {
  canvas.dispatchEvent(new Event("contextlost"))
  canvas.getContext("2d").reset()
  canvas.dispatchEvent(new Event("contextrestored"))
})

// Tries for up to 20 seconds, and then fails as the last try did.
async function eventually(attempt) {
  for (const deadline = Date.now() + 20_000; ; await sleep(100)) {
    try { return await attempt() } catch (error) { if (Date.now() > deadline) throw error }
  }
}

async function expectRestored(run, count, isStill) {
  const before = await eventually(async () => {
    await run(passFrames)
    const drawn = await run(pictures)
    assert.equal(drawn.filter(picture => picture.image).length, count)
    assert.equal(drawn.length, count)
    return drawn
  })

  await run(wipe)
  await eventually(async () => {
    const isBack = ({ name, image }, index) =>
      name == "wheel" && !isStill ? image != null : image == before[index].image
    const lost = (await run(pictures)).filter((picture, index) => !isBack(picture, index))
    assert.deepEqual(lost.map(picture => picture.name), [])
  })
}

const bowl = { form: "bowl", words: "HONEY CREAM EVERYTHING CONVERSATION OLIVE GRANDMOTHER".split(" ") }
const withShelf = wheel => ({ wheel, shelf: [{ number: 1, recipe: bowl }], shelved_count: 1 })

try {
  // There's the dial, the wheel, the bowl on the shelf and the four pots on the wall.
  for (const isStill of [true, false]) {
    await expectRestored(await open(withShelf({ words: ["LIP", "LIFT"] }), isStill), 7, isStill)
  }

  // Whatever canvases there are, at each stage and in a dialog, they outlast any number of resets.
  for (const words of [bowl.words.slice(0, 2), ["CREAM"], bowl.words]) {
    const run = await open(withShelf({ form: "bowl", words, commission: { entry: "breakfast" } }), true)
    await expectRestored(run, 7, true)
    if (words.length == 2) await run(holdWord)
    await run(openNewPot)
    for (let reset = 0; reset < 2; reset++) await expectRestored(run, 11, true)
  }
} finally {
  send("Browser.close").catch(() => {})
  await once(chromium, "exit")
  server.close().closeAllConnections()
  await rm(profile, { recursive: true, force: true, maxRetries: 10 })
}

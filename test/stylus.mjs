#!/usr/bin/env node
// Writes on the built page with a stylus and a resting palm. A page test has no stylus, so this asks
// Chromium for one over its debugging pipe.
import assert from "node:assert/strict"
import { spawn } from "node:child_process"
import { once } from "node:events"
import fs from "node:fs"
import http from "node:http"
import os from "node:os"
import path from "node:path"
import { setTimeout as sleep } from "node:timers/promises"

const types = { ".html": "text/html", ".js": "text/javascript", ".css": "text/css" }
const server = http.createServer((request, response) => {
  const name = request.url === "/" ? "index.html" : request.url
  fs.readFile(path.join(process.env.SITE, name), (error, body) => {
    response.writeHead(error ? 404 : 200, { "content-type": types[path.extname(name)] ?? "" })
    response.end(body)
  })
})
await once(server.listen(0, "127.0.0.1"), "listening")

const profile = fs.mkdtempSync(path.join(os.tmpdir(), "stylus-"))
const chromium = spawn(
  process.env.CHROME_PATH ?? process.env.CHROME ?? "chromium",
  [
    "--headless",
    "--no-sandbox",
    "--disable-background-networking",
    "--remote-debugging-pipe",
    "--window-size=1280,900",
    `--user-data-dir=${profile}`,
  ],
  { stdio: ["ignore", "ignore", "ignore", "pipe", "pipe"], timeout: 180_000 },
)
const exited = once(chromium, "exit")

// Each message on the pipe is JSON that ends with a zero byte.
const waiting = []
let unread = ""
chromium.stdio[4].setEncoding("utf8").on("data", text => {
  const messages = (unread + text).split("\0")
  unread = messages.pop()
  for (const reply of messages.map(message => JSON.parse(message))) waiting[reply.id]?.(reply)
})

async function send(method, params, sessionId) {
  chromium.stdio[3].write(JSON.stringify({ id: waiting.length, method, params, sessionId }) + "\0")
  const reply = await Promise.race([new Promise(resolve => waiting.push(resolve)), exited])
  assert(reply.result, `${method} failed: ${JSON.stringify(reply)}`)
  return reply.result
}

async function writeWithStylus() {
  const url = `http://127.0.0.1:${server.address().port}/`
  const { targetId } = await send("Target.createTarget", { url: "about:blank" })
  const { sessionId } = await send("Target.attachToTarget", { targetId, flatten: true })
  await send("Page.navigate", { url }, sessionId)

  const evaluate = async expression =>
    (await send("Runtime.evaluate", { expression, returnByValue: true }, sessionId)).result.value
  async function until(expression) {
    for (let tries = 0; !(await evaluate(expression)); tries++) {
      assert(tries < 600, `this never became true: ${expression}`)
      await sleep(50)
    }
  }

  const click = name => evaluate(`[...document.querySelectorAll("button")]
    .find(button => button.textContent === "${name}").click()`)

  await until(`document.querySelector("#paper") !== null`)
  await click("Blank sheet")
  await until(`document.querySelector("#paper.writable") !== null`)
  const paper = await evaluate(`document.querySelector("#paper").getBoundingClientRect().toJSON()`)

  // Places are in the paper's own hundredths of a millimetre.
  const scale = paper.width / 18_000
  const at = (x, y) => ({ x: paper.x + x * scale, y: paper.y + y * scale })
  const touch = (type, ...touchPoints) =>
    send("Input.dispatchTouchEvent", { type, touchPoints }, sessionId)
  const tip = { pointerType: "pen", button: "left" }
  const stylus = (type, place, force) =>
    send("Input.dispatchMouseEvent", { type, force, ...place, ...tip }, sessionId)

  // The palm lands first, and slides while the stylus makes a light upstroke.
  await touch("touchStart", at(9000, 6000))
  await stylus("mousePressed", at(2000, 2400), 0.25)
  await touch("touchMove", at(9500, 6500))
  await stylus("mouseMoved", at(2000, 1600), 0.25)
  await touch("touchEnd")
  await stylus("mouseReleased", at(2000, 1600), 0)

  // It comes down again while the stylus is in the air, before a heavy upstroke.
  await touch("touchStart", at(9000, 6000))
  await touch("touchEnd")
  await stylus("mousePressed", at(3000, 2400), 1)
  await stylus("mouseMoved", at(3000, 1600), 1)
  await stylus("mouseReleased", at(3000, 1600), 0)

  // A nib is 12 wide, and spreads by 76 more times the square of the pressure.
  const outlines = await evaluate(`[...document.querySelectorAll("#paper > .ink path")]
    .map(outline => outline.getBBox())
    .map(box => ({ mm: Math.round((box.x + box.width / 2) / 100), width: box.width }))`)
  assert.deepEqual(outlines, [{ mm: 20, width: 16 }, { mm: 30, width: 88 }])

  const count = selector => evaluate(`document.querySelectorAll("${selector}").length`)
  async function restPalmOn(button, kind) {
    await click(button)
    await until(`document.querySelector("#paper.${kind}") !== null`)
    await touch("touchStart", at(9000, 6000))
    await touch("touchEnd")
  }

  // It's still a palm on every paper that the stylus goes on to.
  await restPalmOn("Label", "selectable")
  await stylus("mousePressed", at(2000, 2000), 0.5)
  await stylus("mouseReleased", at(2000, 2000), 0)
  await restPalmOn("Label", "selectable")
  const selected = await count("#paper .selection")
  await restPalmOn("Write", "writable")
  const onReturn = await count("#paper > .ink path")
  await restPalmOn("Blank sheet", "writable")
  const onNextSheet = await count("#paper > .ink path")
  assert.deepEqual({ selected, onReturn, onNextSheet }, { selected: 1, onReturn: 2, onNextSheet: 0 })
}

try {
  await writeWithStylus()
} finally {
  chromium.kill()
  await exited
  server.close()
  server.closeAllConnections()
  await fs.promises.rm(profile, { recursive: true, force: true, maxRetries: 10 })
}

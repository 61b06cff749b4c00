// Serves the built page to Chromium, and drives it over its debugging pipe, for page.mjs.
import assert from "node:assert/strict"
import { spawn } from "node:child_process"
import { once } from "node:events"
import fs from "node:fs"
import http from "node:http"
import os from "node:os"
import path from "node:path"
import { setTimeout as sleep } from "node:timers/promises"

const types = { ".html": "text/html", ".js": "text/javascript", ".css": "text/css" }
const server = http.createServer((request, response) => {
  const name = request.url === "/" ? "index.html" : request.url
  fs.readFile(path.join(process.env.SITE, name), (error, body) => {
    response.writeHead(error ? 404 : 200, { "content-type": types[path.extname(name)] ?? "" })
    response.end(body)
  })
})
await once(server.listen(0, "127.0.0.1"), "listening")

const profile = fs.mkdtempSync(path.join(os.tmpdir(), "critique-"))
const chromium = spawn(
  process.env.CHROME_PATH ?? process.env.CHROME ?? "chromium",
  [
    "--headless",
    "--no-sandbox",
    "--disable-background-networking",
    "--remote-debugging-pipe",
    "--window-size=1280,900",
    `--user-data-dir=${profile}`,
  ],
  { stdio: ["ignore", "ignore", "ignore", "pipe", "pipe"], timeout: 180_000 },
)
const exited = once(chromium, "exit")

// Each message on the pipe is JSON that ends with a zero byte.
const waiting = []
let unread = ""
chromium.stdio[4].setEncoding("utf8").on("data", text => {
  const messages = (unread + text).split("\0")
  unread = messages.pop()
  for (const reply of messages.map(message => JSON.parse(message))) waiting[reply.id]?.(reply)
})

async function send(method, params, sessionId) {
  chromium.stdio[3].write(JSON.stringify({ id: waiting.length, method, params, sessionId }) + "\0")
  const reply = await Promise.race([new Promise(resolve => waiting.push(resolve)), exited])
  assert(reply.result, `${method} failed: ${JSON.stringify(reply)}`)
  return reply.result
}

const origin = `http://127.0.0.1:${server.address().port}`

// Opens the page in a window of its own. `prelude` is a script that runs before the page's own.
export async function openWindow(prelude) {
  const { targetId } = await send("Target.createTarget", { url: "about:blank", newWindow: true })
  const { sessionId } = await send("Target.attachToTarget", { targetId, flatten: true })
  const command = (method, params) => send(method, params, sessionId)
  await command("Page.enable", {})
  await command("Page.addScriptToEvaluateOnNewDocument", { source: prelude })
  await command("Page.navigate", { url: `${origin}/` })

  async function evaluate(expression) {
    const options = { expression, awaitPromise: true, returnByValue: true }
    return (await command("Runtime.evaluate", options)).result.value
  }

  async function until(expression) {
    for (let tries = 0; !(await evaluate(expression)); tries++) {
      assert(tries < 600, `this never became true: ${expression}`)
      await sleep(50)
    }
  }

  return { command, evaluate, until }
}

export async function run(steps) {
  try {
    await steps()
  } finally {
    chromium.kill()
    await exited
    server.close()
    server.closeAllConnections()
    await fs.promises.rm(profile, { recursive: true, force: true, maxRetries: 10 })
  }
}

#!/usr/bin/env node
// Selects ink in windows of several sizes, whose scrollbars take up room, and checks that the paper
// stays still under the pointer.
import assert from "node:assert/strict"
import { openTab, run, send } from "./chromium.mjs"

async function openWindow(width, height) {
  const tab = await openTab()
  const { sessionId, evaluate } = tab
  const metrics = { width, height, deviceScaleFactor: 1, mobile: false }
  await send("Emulation.setDeviceMetricsOverride", metrics, sessionId)

  // Its box once the page has been drawn, and the browser has adjusted the scroll.
  async function paper() {
    const expression = `new Promise(drawn => requestAnimationFrame(() => setTimeout(drawn)))
      .then(() => document.querySelector("#paper").getBoundingClientRect().toJSON())`
    const options = { expression, awaitPromise: true, returnByValue: true }
    return (await send("Runtime.evaluate", options, sessionId)).result.value
  }

  // Presses at the first of these places, in mm, goes through the rest, and slips a pixel.
  async function press(...places) {
    const box = await paper()
    const scale = box.width / 180
    const path = places.map(([x, y]) => ({ x: box.x + x * scale, y: box.y + y * scale }))
    path.push({ x: path.at(-1).x + 1, y: path.at(-1).y })
    const mouse = (type, place) =>
      send("Input.dispatchMouseEvent", { type, ...place, button: "left", clickCount: 1 }, sessionId)
    for (const [i, place] of path.entries()) {
      await mouse(i === 0 ? "mousePressed" : "mouseMoved", place)
      assert.deepEqual(await paper(), box, `the paper moved, at ${places[0]} in ${width} by ${height}`)
    }

    await mouse("mouseReleased", path.at(-1))
  }

  async function goTo(button, kind) {
    await tab.click(button)
    await tab.until(`document.querySelector("#paper.${kind}") !== null`)
  }

  async function key(key) {
    await send("Input.dispatchKeyEvent", { type: "keyDown", key, text: key }, sessionId)
    await send("Input.dispatchKeyEvent", { type: "keyUp", key }, sessionId)
  }

  const selectedLength = () => evaluate(`document.querySelector(".selection").getTotalLength() / 100`)
  return { ...tab, paper, press, goTo, key, selectedLength }
}

async function clickJoinWhenScrolled(width, height) {
  const tab = await openWindow(width, height)
  await tab.goTo("Label", "selectable")
  await tab.evaluate(`scrollTo(0, (${(await tab.paper()).bottom}) - innerHeight)`)
  await tab.press([113.8, 77.6])
  await tab.until(`document.querySelector("#selected h2").textContent === "This stem"`)
  await tab.evaluate(`scrollTo(0, 100_000)`)
  await tab.press([109.9, 81.5])
  assert.equal((await tab.selectedLength()).toFixed(1), "9.5")
}

async function clickStemAsScrollbarAppears(x) {
  const tab = await openWindow(1280, 813)
  await tab.goTo("Blank sheet", "writable")
  await tab.press([x, 16], [x, 24])
  await tab.goTo("Label", "selectable")
  await tab.press([x, 20])
  await tab.key("s")
  await tab.until(`document.querySelectorAll(".reading").length === 2`)
  assert.equal((await tab.selectedLength()).toFixed(1), "8.0")
  assert.equal(await tab.evaluate(`document.querySelectorAll(".reading.departs:last-of-type").length`), 0)
  assert(await tab.evaluate(`document.documentElement.clientWidth < innerWidth`), "no scrollbar")
}

await run(async () => {
  for (const size of [[1366, 650], [1920, 950], [820, 1100]]) await clickJoinWhenScrolled(...size)
  for (const x of [100, 160]) await clickStemAsScrollbarAppears(x)
})

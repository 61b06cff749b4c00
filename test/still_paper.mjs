#!/usr/bin/env node
// Selects ink in windows of several sizes, whose scrollbars take up room, and checks that the paper
// stays still under the pointer.
import assert from "node:assert/strict"
import { openTab, run, send } from "./chromium.mjs"

async function openWindow(width, height) {
  const tab = await openTab()
  const { sessionId, evaluate } = tab
  const metrics = { width, height, deviceScaleFactor: 1, mobile: false }
  await send("Emulation.setDeviceMetricsOverride", metrics, sessionId)

  // Its box once the page has been drawn, and the browser has adjusted the scroll.
  async function paper() {
    const expression = `new Promise(drawn => requestAnimationFrame(() => setTimeout(drawn)))
      .then(() => document.querySelector("#paper").getBoundingClientRect().toJSON())`
    const options = { expression, awaitPromise: true, returnByValue: true }
    return (await send("Runtime.evaluate", options, sessionId)).result.value
  }

  // Presses at the first of these places, in mm, goes through the rest, and slips a pixel.
  async function press(...places) {
    const box = await paper()
    const scale = box.width / 180
    const path = places.map(([x, y]) => ({ x: box.x + x * scale, y: box.y + y * scale }))
    path.push({ x: path.at(-1).x + 1, y: path.at(-1).y })
    const mouse = (type, place) =>
      send("Input.dispatchMouseEvent", { type, ...place, button: "left", clickCount: 1 }, sessionId)
    for (const [i, place] of path.entries()) {
      await mouse(i === 0 ? "mousePressed" : "mouseMoved", place)
      assert.deepEqual(await paper(), box, `it moved, at ${places[0]} in ${width} by ${height}`)
    }

    await mouse("mouseReleased", path.at(-1))
  }

  async function goTo(button, kind) {
    await tab.click(button)
    await tab.until(`document.querySelector("#paper.${kind}") !== null`)
  }

  async function key(key) {
    await send("Input.dispatchKeyEvent", { type: "keyDown", key, text: key }, sessionId)
    await send("Input.dispatchKeyEvent", { type: "keyUp", key }, sessionId)
  }

  // From just showing the third line, at 0, to as far as the page goes while that shows, at 1.
  async function scrollDown(share) {
    const { top, bottom, height: tall } = await paper()
    await evaluate(`{
      const least = Math.max(0, scrollY + ${bottom} - innerHeight)
      const end = document.documentElement.scrollHeight - innerHeight
      scrollTo(0, least + ${share} * (Math.min(end, scrollY + ${top + 0.7 * tall}) - least))
    }`)
  }

  const selectedLength = () =>
    evaluate(`document.querySelector(".selection").getTotalLength() / 100`)
  return { ...tab, paper, press, goTo, key, scrollDown, selectedLength }
}

async function clickJoinWhenScrolled(width, height) {
  const tab = await openWindow(width, height)
  await tab.goTo("Label", "selectable")
  await tab.scrollDown(0)
  await tab.press([113.8, 77.6])
  await tab.until(`document.querySelector("#selected h2").textContent === "This stem"`)
  await tab.scrollDown(1)
  await tab.press([109.9, 81.5])
  assert.equal((await tab.selectedLength()).toFixed(1), "9.5")
}

async function clickStemAsScrollbarAppears(x) {
  const tab = await openWindow(1280, 813)
  await tab.goTo("Blank sheet", "writable")
  await tab.press([x, 16], [x, 24])
  await tab.goTo("Label", "selectable")
  await tab.press([x, 20])
  await tab.key("s")
  await tab.until(`document.querySelectorAll(".reading").length === 2`)
  assert.equal((await tab.selectedLength()).toFixed(1), "8.0")
  const height = await tab.evaluate(`document.querySelectorAll(".reading")[1].textContent`)
  assert.equal(height, "Height. Its top is on the waist line.")
  assert(await tab.evaluate(`document.documentElement.clientWidth < innerWidth`), "no scrollbar")
}

// Each of these fills the panels differently: a stem, a join, an oval, ink with no label, a letter
// space, and then drags that pass from one kind to another, and out of the window.
const presses = [
  [[113.8, 77.6]],
  [[109.9, 81.5]],
  [[102.2, 84]],
  [[52.5, 84]],
  [[83, 88]],
  [[113.8, 77.6], [112, 80.5], [110, 83.5], [116, 74]],
  [[109.9, 81.5], [109.9, 99], [109.9, 400], [109.9, 410], [109.9, -200], [109.9, -210]],
]

async function goFromEachSelectionToEach(width, height) {
  const tab = await openWindow(width, height)
  await tab.goTo("Label", "selectable")
  for (const [i, before] of presses.slice(0, 5).entries()) {
    for (const [j, next] of presses.entries()) {
      await tab.scrollDown(0)
      await tab.press(...before)

      // A browser keeps a field that's being typed in still, at the cost of all else.
      if ((i + j) % 2 === 0) await tab.evaluate(`document.querySelector("#remark")?.focus()`)
      await tab.scrollDown(j % 3 === 2 ? 0.5 : 1)
      await tab.press(...next)
    }
  }
}

await run(async () => {
  for (const size of [[1366, 650], [1920, 950], [820, 1100]]) await clickJoinWhenScrolled(...size)
  for (const x of [100, 160]) await clickStemAsScrollbarAppears(x)
  for (const size of [[1366, 650], [1280, 1250], [820, 1100]]) {
    await goFromEachSelectionToEach(...size)
  }
})

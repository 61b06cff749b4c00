#!/usr/bin/env node
// Selects ink in windows of several sizes, whose scrollbars take up room, and checks that the paper
// stays still under the pointer.
import assert from "node:assert/strict"
import { element, inWindow, openTab, run, texts } from "./page.mjs"

async function openSized(width, height) {
  const tab = await openTab()
  const metrics = { width, height, deviceScaleFactor: 1, mobile: false }
  await tab.command("Emulation.setDeviceMetricsOverride", metrics)

  // Presses at the first of these places, goes through the rest, and slips a pixel.
  async function press(...places) {
    const box = await tab.paper()
    const path = places.map(place => inWindow(box, place))
    path.push({ x: path.at(-1).x + 1, y: path.at(-1).y })
    for (const [i, point] of path.entries()) {
      await tab.mouse(i === 0 ? "mousePressed" : "mouseMoved", point, { clickCount: 1 })
      assert.deepEqual(await tab.paper(), box, `it moved, at ${places[0]} in ${width} by ${height}`)
    }

    await tab.mouse("mouseReleased", path.at(-1), { clickCount: 1 })
  }

  // From just showing the third line, at 0, to as far as the page goes while that shows, at 1.
  async function scrollDown(share) {
    const { top, bottom, height: tall } = await tab.paper()
    await tab.evaluate(`{
      const least = Math.max(0, scrollY + ${bottom} - innerHeight)
      const end = document.documentElement.scrollHeight - innerHeight
      scrollTo(0, least + ${share} * (Math.min(end, scrollY + ${top + 0.7 * tall}) - least))
    }`)
  }

  const selectedLength = () => tab.evaluate(`${element(".selection")}.getTotalLength() / 100`)
  return { ...tab, press, scrollDown, selectedLength }
}

async function clickJoinWhenScrolled(width, height) {
  const tab = await openSized(width, height)
  await tab.goTo("Label", "selectable")
  await tab.scrollDown(0)
  await tab.press([113.8, 77.6])
  await tab.until(`${element("#selected h2")}.textContent === "This stem"`)
  await tab.scrollDown(1)
  await tab.press([109.9, 81.5])
  assert.equal((await tab.selectedLength()).toFixed(1), "9.5")
}

async function clickStemAsScrollbarAppears(x) {
  const tab = await openSized(1280, 813)
  await tab.goTo("Blank sheet", "writable")
  await tab.press([x, 16], [x, 24])
  await tab.goTo("Label", "selectable")
  await tab.press([x, 20])
  await tab.key("s")
  await tab.until(`${texts(".reading")}.length === 2`)
  assert.equal((await tab.selectedLength()).toFixed(1), "8.0")
  const [, height] = await tab.evaluate(texts(".reading"))
  assert.equal(height, "Height. Its top is on the waist line.")
  assert(await tab.evaluate(`document.documentElement.clientWidth < innerWidth`), "no scrollbar")
}

// Each of these fills the panels differently: a stem, a join, an oval, ink with no label, a letter
// space, and then drags that pass from one kind to another, and out of the window.
const presses = [
  [[113.8, 77.6]],
  [[109.9, 81.5]],
  [[102.2, 84]],
  [[52.5, 84]],
  [[83, 88]],
  [[113.8, 77.6], [112, 80.5], [110, 83.5], [116, 74]],
  [[109.9, 81.5], [109.9, 99], [109.9, 400], [109.9, 410], [109.9, -200], [109.9, -210]],
]

async function goFromEachSelectionToEach(width, height) {
  const tab = await openSized(width, height)
  await tab.goTo("Label", "selectable")
  for (const [i, before] of presses.slice(0, 5).entries()) {
    for (const [j, next] of presses.entries()) {
      await tab.scrollDown(0)
      await tab.press(...before)

      // A browser keeps a field that's being typed in still, at the cost of all else.
      if ((i + j) % 2 === 0) await tab.evaluate(`${element("#remark")}?.focus()`)
      await tab.scrollDown(j % 3 === 2 ? 0.5 : 1)
      await tab.press(...next)
    }
  }
}

await run(async () => {
  for (const size of [[1366, 650], [1920, 950], [820, 1100]]) await clickJoinWhenScrolled(...size)
  for (const x of [100, 160]) await clickStemAsScrollbarAppears(x)
  for (const size of [[1366, 650], [1280, 1250], [820, 1100]]) {
    await goFromEachSelectionToEach(...size)
  }
})

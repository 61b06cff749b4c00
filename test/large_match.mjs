#!/usr/bin/env node
// Drags along a stem and matches a space, on a sheet that's nearly as large as can be opened.
import assert from "node:assert/strict"
import { element, inWindow, openTab, run, timed } from "./page.mjs"

// This runs in the page. Each line has 40 stems that are written over 137 times, and linked along
// the guides. Its first space is 2 mm, and the others are 4.
function largeSheet() {
  const strokes = Array.from({ length: 411 }, (_, number) => {
    const points = Array.from({ length: 40 * 36 }, (_, i) => {
      const [stem, step] = [Math.floor(i / 36), i % 36]
      const fallen = Math.round(800 * (stem % 2 === 0 ? step : 35 - step) / 35)
      return { x: Math.max(1200, 1000 + 400 * stem), y: 3000 * (number % 3) + 1600 + fallen, pressure: 0 }
    })
    return { points }
  })

  const labels = Array.from({ length: 120 }, (_, i) => {
    const first = 36 * (i % 40)
    return { span: { stroke: Math.floor(i / 40), first, last: first + 35 }, part: "stem" }
  })

  return { strokes, labels }
}

// It's the stem at 18 mm, where all 137 strokes on the line pass. The drag leaves off its ends.
async function dragDownStem(tab) {
  const paper = await tab.paper()
  const mouse = (type, y) => tab.mouse(type, inWindow(paper, [18, y]))
  await timed("A drag of 16 moves", async () => {
    await mouse("mousePressed", 16.9)
    for (let step = 1; step <= 16; step++) await mouse("mouseMoved", 16.9 + 6.2 * step / 16)
    await mouse("mouseReleased", 23.1)
    const selected = await tab.evaluate(`${element(".selection")}.getAttribute("d")`)
    assert.match(selected, /^M1800 1691 .* 1800 2309h0$/)
  })

  await tab.key("Escape")
}

async function match() {
  const tab = await openTab()
  await tab.openLargeFile("Large", largeSheet)
  await tab.shows("114 of 117 goodUsually 4.0 mm")

  await tab.click("Label")
  await tab.shows("117 letter spaces")
  await dragDownStem(tab)
  for (const [button, text] of [
    ["Next space", "This space is 2.0 mm."],
    ["Word gap", "116 letter spaces"],
    ["Remove label", "117 letter spaces"],
    ["Match this space", "Matching 2.0 mm, on line 1"],
  ]) {
    await timed(button, async () => {
      await tab.click(button)
      await tab.shows(text)
    })
  }

  await tab.click("Critique")
  await tab.shows("3 of 117 goodMatching 2.0 mm")
}

await run(match)

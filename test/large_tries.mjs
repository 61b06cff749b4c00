#!/usr/bin/env node
// Carries labels between two sheets whose files are nearly as large as can be opened, and compares
// them. Each line has been written over many times, so every label has a lot of ink to choose from.
import assert from "node:assert/strict"
import { openTab, run, texts, timed } from "./page.mjs"

// This runs in the page. Each stroke has 40 stems, 4 mm apart, with an upstroke after each.
function largeSheet(shift, top, isLabelled) {
  const strokes = Array.from({ length: 411 }, (_, number) => {
    const [line, layer] = [number % 3, Math.floor(number / 3)]
    const points = Array.from({ length: 40 * 36 }, (_, i) => {
      const [stem, step] = [Math.floor(i / 36), i % 36]
      const x = 1000 + shift + layer + 400 * stem + Math.round(400 * Math.max(0, step - 18) / 18)
      const y = 3000 * line + 2400 - Math.round((2400 - top) * Math.abs(step - 18) / 18)
      return { x, y, pressure: 0 }
    })
    return { points }
  })

  const labels = Array.from({ length: isLabelled ? 120 : 0 }, (_, i) => {
    const first = 36 * (i % 40)
    return { span: { stroke: Math.floor(i / 40), first, last: first + 18 }, part: "stem" }
  })

  return { strokes, labels }
}

async function followUp() {
  const tab = await openTab()
  await tab.openLargeFile("First", largeSheet, 0, 1780, true)
  await tab.openLargeFile("Second", largeSheet, 50, 1600, false)

  await timed("Choosing the earlier try", async () => {
    await tab.clickOn(".earlier-try")
    await tab.appears("[role=menuitemradio]")
    await tab.click("First", "[role=menuitemradio] b")
    await tab.shows("Earlier try: First")
  })

  await timed("Carrying", async () => {
    await tab.click("Carry labels over")
    await tab.shows("Carried over 120 of 120 labels.")
  })

  await timed("Comparing", async () => {
    await tab.click("Critique")
    await tab.shows("Height: 0 of 120 good, now 120 of 120")
  })

  assert.deepEqual(await tab.evaluate(texts(".follow-ups .badge")), Array(6).fill("Put right"))

  await timed("Changing the strictness", async () => {
    await tab.click("Gentle")
    await tab.shows("This allows 6.0°")
  })
}

await run(followUp)

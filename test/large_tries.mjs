#!/usr/bin/env node
// Carries labels between two sheets whose files are nearly as large as can be opened, and compares
// them. Each line has been written over many times, so every label has a lot of ink to choose from.
import assert from "node:assert/strict"
import { openTab, run } from "./chromium.mjs"

// This runs in the page. Each stroke has 40 stems, 4 mm apart, with an upstroke after each.
function openSheet(title, shift, top, isLabelled) {
  const strokes = Array.from({ length: 411 }, (_, number) => {
    const [line, layer] = [number % 3, Math.floor(number / 3)]
    const points = Array.from({ length: 40 * 36 }, (_, i) => {
      const [stem, step] = [Math.floor(i / 36), i % 36]
      const x = 1000 + shift + layer + 400 * stem + Math.round(400 * Math.max(0, step - 18) / 18)
      const y = 3000 * line + 2400 - Math.round((2400 - top) * Math.abs(step - 18) / 18)
      return { x, y, pressure: 0 }
    })
    return { points }
  })

  const labels = Array.from({ length: isLabelled ? 120 : 0 }, (_, i) => {
    const first = 36 * (i % 40)
    return { span: { stroke: Math.floor(i / 40), first, last: first + 18 }, part: "stem" }
  })

  const marks = { stet_version: 2, labels }
  const sheet = { strokes, is_sealed: true, marks, standard: { slant_degrees: 90 } }
  const chosen = new DataTransfer()
  chosen.items.add(new File([JSON.stringify({ title, sheet })], "sheet.json"))
  const field = document.querySelector("input[type=file]")
  const size = chosen.files[0].size
  field.files = chosen.files
  field.dispatchEvent(new Event("change", { bubbles: true }))
  return size
}

async function followUp() {
  const tab = await openTab()
  const press = selector => tab.evaluate(`document.querySelector("${selector}").click()`)
  const shows = text => tab.until(`document.body.textContent.includes(${JSON.stringify(text)})`)
  async function timed(name, steps) {
    const began = Date.now()
    await steps()
    console.log(`${name}: ${Date.now() - began} ms`)
  }

  for (const [title, ...recipe] of [["First", 0, 1780, true], ["Second", 50, 1600, false]]) {
    await tab.click("Sheets")
    await tab.until(`document.querySelector("input[type=file]") !== null`)
    const size = await tab.evaluate(`(${openSheet})("${title}", ${recipe})`)
    assert(19_000_000 < size && size <= 20_000_000, `the file has ${size} bytes`)
    await tab.until(`document.querySelector(".sheet-bar > input").value === "${title}"`)
    await tab.until(`document.querySelector(".sheets") === null`)
  }

  await timed("Choosing the earlier try", async () => {
    await press(".earlier-try")
    await tab.until(`document.querySelector("[role=menuitemradio]") !== null`)
    await tab.evaluate(`[...document.querySelectorAll("[role=menuitemradio] b")]
      .find(name => name.textContent === "First").click()`)
    await shows("Earlier try: First")
  })

  await timed("Carrying", async () => {
    await press("[aria-label='Carry labels over']")
    await shows("Carried over 120 of 120 labels.")
  })

  await timed("Comparing", async () => {
    await tab.click("Critique")
    await shows("Height: 0 of 120 good, now 120 of 120")
  })

  const outcomes = `[...document.querySelectorAll(".follow-ups .badge")].map(it => it.textContent)`
  assert.deepEqual(await tab.evaluate(outcomes), Array(6).fill("Put right"))

  await timed("Changing the strictness", async () => {
    await tab.click("Gentle")
    await shows("This allows 6.0°")
  })
}

await run(followUp)

#!/usr/bin/env node
// Drags along a stem and matches a space, on a sheet that's nearly as large as can be opened.
import assert from "node:assert/strict"
import { openTab, run, send } from "./chromium.mjs"

// This runs in the page. Each line has 40 stems that are written over 137 times, and linked along
// the guides. Its first space is 2 mm, and the others are 4.
function openSheet() {
  const strokes = Array.from({ length: 411 }, (_, number) => {
    const points = Array.from({ length: 40 * 36 }, (_, i) => {
      const [stem, step] = [Math.floor(i / 36), i % 36]
      const fallen = Math.round(800 * (stem % 2 === 0 ? step : 35 - step) / 35)
      return { x: Math.max(1200, 1000 + 400 * stem), y: 3000 * (number % 3) + 1600 + fallen, pressure: 0 }
    })
    return { points }
  })

  const labels = Array.from({ length: 120 }, (_, i) => {
    const first = 36 * (i % 40)
    return { span: { stroke: Math.floor(i / 40), first, last: first + 35 }, part: "stem" }
  })

  const marks = { stet_version: 2, labels }
  const sheet = { strokes, is_sealed: true, marks, standard: { slant_degrees: 90 } }
  const chosen = new DataTransfer()
  chosen.items.add(new File([JSON.stringify({ title: "Large", sheet })], "sheet.json"))
  const field = document.querySelector("input[type=file]")
  const size = chosen.files[0].size
  field.files = chosen.files
  field.dispatchEvent(new Event("change", { bubbles: true }))
  return size
}

// It's the stem at 18 mm, where all 137 strokes on the line pass. The drag leaves off its ends.
async function dragDownStem({ sessionId, evaluate }) {
  const paper = await evaluate(`document.querySelector("#paper").getBoundingClientRect().toJSON()`)
  const scale = paper.width / 180
  const mouse = (type, y) => {
    const place = { x: paper.x + 18 * scale, y: paper.y + y * scale }
    return send("Input.dispatchMouseEvent", { type, ...place, button: "left" }, sessionId)
  }

  const began = Date.now()
  await mouse("mousePressed", 16.9)
  for (let step = 1; step <= 16; step++) await mouse("mouseMoved", 16.9 + 6.2 * step / 16)
  await mouse("mouseReleased", 23.1)
  const selected = await evaluate(`document.querySelector(".selection").getAttribute("d")`)
  console.log(`A drag of 16 moves: ${Date.now() - began} ms`)
  assert.match(selected, /^M1800 1691 .* 1800 2309h0$/)
  await send("Input.dispatchKeyEvent", { type: "keyDown", key: "Escape" }, sessionId)
}

async function match() {
  const tab = await openTab()
  const shows = text => tab.until(`document.body.textContent.includes(${JSON.stringify(text)})`)
  async function press(name, text) {
    const began = Date.now()
    await tab.evaluate(`document.querySelector("[aria-label='${name}']").click()`)
    await shows(text)
    console.log(`${name}: ${Date.now() - began} ms`)
  }

  await tab.click("Sheets")
  await tab.until(`document.querySelector("input[type=file]") !== null`)
  const size = await tab.evaluate(`(${openSheet})()`)
  assert(19_000_000 < size && size <= 20_000_000, `the file has ${size} bytes`)
  await shows("114 of 117 goodUsually 4.0 mm")
  await tab.until(`document.querySelector(".sheets") === null`)

  await tab.click("Label")
  await shows("117 letter spaces")
  await dragDownStem(tab)
  await press("Next space", "This space is 2.0 mm.")
  await press("Word gap", "116 letter spaces")
  await press("Remove label", "117 letter spaces")
  await press("Match this space", "Matching 2.0 mm, on line 1")
  await tab.click("Critique")
  await shows("3 of 117 goodMatching 2.0 mm")
}

await run(match)

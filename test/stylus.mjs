#!/usr/bin/env node
// Writes on the built page with a stylus and a resting palm. A page test has no stylus, so this asks
// Chromium for one over its debugging pipe.
import assert from "node:assert/strict"
import { elements, inWindow, openTab, run } from "./page.mjs"

async function writeWithStylus() {
  const { evaluate, goTo, paper, stylus, touch } = await openTab()
  await goTo("Blank sheet", "writable")
  const box = await paper()
  const at = (x, y) => inWindow(box, [x, y])

  // The palm lands first, and slides while the stylus makes a light upstroke.
  await touch("touchStart", at(90, 60))
  await stylus("mousePressed", at(20, 24), 0.25)
  await touch("touchMove", at(95, 65))
  await stylus("mouseMoved", at(20, 16), 0.25)
  await touch("touchEnd")
  await stylus("mouseReleased", at(20, 16), 0)

  // It comes down again while the stylus is in the air, before a heavy upstroke.
  await touch("touchStart", at(90, 60))
  await touch("touchEnd")
  await stylus("mousePressed", at(30, 24), 1)
  await stylus("mouseMoved", at(30, 16), 1)
  await stylus("mouseReleased", at(30, 16), 0)

  // A nib is 12 wide, and spreads by 76 more times the square of the pressure.
  const outlines = await evaluate(`${elements("#paper > .ink path")}
    .map(outline => outline.getBBox())
    .map(box => ({ mm: Math.round((box.x + box.width / 2) / 100), width: box.width }))`)
  assert.deepEqual(outlines, [{ mm: 20, width: 16 }, { mm: 30, width: 88 }])

  const count = selector => evaluate(`${elements(selector)}.length`)
  async function restPalmOn(button, kind) {
    await goTo(button, kind)
    await touch("touchStart", at(90, 60))
    await touch("touchEnd")
  }

  // It's still a palm on every paper that the stylus goes on to.
  await restPalmOn("Label", "selectable")
  await stylus("mousePressed", at(20, 20), 0.5)
  await stylus("mouseReleased", at(20, 20), 0)
  await restPalmOn("Label", "selectable")
  const selected = await count("#paper .selection")
  await restPalmOn("Write", "writable")
  const onReturn = await count("#paper > .ink path")
  await restPalmOn("Blank sheet", "writable")
  const onNextSheet = await count("#paper > .ink path")
  assert.deepEqual({ selected, onReturn, onNextSheet }, { selected: 1, onReturn: 2, onNextSheet: 0 })
}

await run(writeWithStylus)

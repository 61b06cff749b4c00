#!/usr/bin/env node
// Writes on the built page with a stylus and a resting palm. A page test has no stylus, so this asks
// Chromium for one over its debugging pipe.
import assert from "node:assert/strict"
import { openTab, run, send } from "./chromium.mjs"

async function writeWithStylus() {
  const { sessionId, evaluate, until, click } = await openTab()
  await click("Blank sheet")
  await until(`document.querySelector("#paper.writable") !== null`)
  const paper = await evaluate(`document.querySelector("#paper").getBoundingClientRect().toJSON()`)

  // Places are in the paper's own hundredths of a millimetre.
  const scale = paper.width / 18_000
  const at = (x, y) => ({ x: paper.x + x * scale, y: paper.y + y * scale })
  const touch = (type, ...touchPoints) =>
    send("Input.dispatchTouchEvent", { type, touchPoints }, sessionId)
  const tip = { pointerType: "pen", button: "left" }
  const stylus = (type, place, force) =>
    send("Input.dispatchMouseEvent", { type, force, ...place, ...tip }, sessionId)

  // The palm lands first, and slides while the stylus makes a light upstroke.
  await touch("touchStart", at(9000, 6000))
  await stylus("mousePressed", at(2000, 2400), 0.25)
  await touch("touchMove", at(9500, 6500))
  await stylus("mouseMoved", at(2000, 1600), 0.25)
  await touch("touchEnd")
  await stylus("mouseReleased", at(2000, 1600), 0)

  // It comes down again while the stylus is in the air, before a heavy upstroke.
  await touch("touchStart", at(9000, 6000))
  await touch("touchEnd")
  await stylus("mousePressed", at(3000, 2400), 1)
  await stylus("mouseMoved", at(3000, 1600), 1)
  await stylus("mouseReleased", at(3000, 1600), 0)

  // A nib is 12 wide, and spreads by 76 more times the square of the pressure.
  const outlines = await evaluate(`[...document.querySelectorAll("#paper > .ink path")]
    .map(outline => outline.getBBox())
    .map(box => ({ mm: Math.round((box.x + box.width / 2) / 100), width: box.width }))`)
  assert.deepEqual(outlines, [{ mm: 20, width: 16 }, { mm: 30, width: 88 }])

  const count = selector => evaluate(`document.querySelectorAll("${selector}").length`)
  async function restPalmOn(button, kind) {
    await click(button)
    await until(`document.querySelector("#paper.${kind}") !== null`)
    await touch("touchStart", at(9000, 6000))
    await touch("touchEnd")
  }

  // It's still a palm on every paper that the stylus goes on to.
  await restPalmOn("Label", "selectable")
  await stylus("mousePressed", at(2000, 2000), 0.5)
  await stylus("mouseReleased", at(2000, 2000), 0)
  await restPalmOn("Label", "selectable")
  const selected = await count("#paper .selection")
  await restPalmOn("Write", "writable")
  const onReturn = await count("#paper > .ink path")
  await restPalmOn("Blank sheet", "writable")
  const onNextSheet = await count("#paper > .ink path")
  assert.deepEqual({ selected, onReturn, onNextSheet }, { selected: 1, onReturn: 2, onNextSheet: 0 })
}

await run(writeWithStylus)

#!/usr/bin/env node
// Has tabs of the built page save one sheet at the same moment. In a page test, each step ends
// before the next begins.
import assert from "node:assert/strict"
import { openTab, run } from "./chromium.mjs"

const texts = selector => `[...document.querySelectorAll("${selector}")].map(it => it.textContent)`

// The page objects to being closed until its changes are on disk.
const isSaved = `dispatchEvent(new Event("beforeunload", { cancelable: true }))`

async function saveTogether() {
  const names = ["Mine", "Theirs", "Ours"]
  const tabs = []
  for (const _ of names) {
    const tab = await openTab()
    await tab.until(isSaved)
    await tab.click("Label")
    await tab.until(`document.querySelector("#paper.selectable") !== null`)
    await tab.evaluate(`document.querySelector("[aria-label='Next portion']").click()`)
    await tab.until(`document.querySelector("#remark") !== null`)
    tabs.push(tab)
  }

  // Each tab is kept busy until then, so that it can't hear of the others' saves first.
  const moment = Date.now() + 3000
  await Promise.all(tabs.map((tab, i) => tab.evaluate(`{
    while (Date.now() < ${moment}) {}
    const field = document.querySelector("#remark")
    field.value = "${names[i]}"
    field.dispatchEvent(new Event("input", { bubbles: true }))
    field.form.requestSubmit()
  }`)))

  // The example has two remarks of its own.
  const pinned = tab => tab.evaluate(`${texts("#remarks q")}.slice(2).join()`)
  for (const [i, tab] of tabs.entries()) {
    await tab.until(`${texts(".toast")}.join().split("(other version)").length === 3`)
    assert.equal(await pinned(tab), names[i])
  }

  const fresh = await openTab()
  const kept = []
  for (const row of names.keys()) {
    await fresh.click("Sheets")
    await fresh.until(`document.querySelectorAll(".sheets li").length === ${names.length}`)
    await fresh.evaluate(`document.querySelectorAll(".sheets .plain")[${row}].click()`)
    await fresh.until(`document.querySelector(".sheets") === null`)
    const title = await fresh.evaluate(`document.querySelector(".sheet-bar > input").value`)
    kept.push({ title, remark: await pinned(fresh) })
  }

  const title = "Example: the Linden envelope"
  const other = `${title} (other version)`
  assert.deepEqual(kept.map(sheet => sheet.title).sort(), [title, other, other])
  assert.deepEqual(kept.map(sheet => sheet.remark).sort(), names.toSorted())
}

await run(saveTogether)

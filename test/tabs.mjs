#!/usr/bin/env node
// Has tabs of the built page save one sheet at the same moment. In a page test, each step ends
// before the next begins.
import assert from "node:assert/strict"
import { elements, exampleTitle, isSaved, openTab, run, texts, title } from "./page.mjs"

async function saveTogether() {
  const names = ["Mine", "Theirs", "Ours"]
  const tabs = []
  for (const _ of names) {
    const tab = await openTab()
    await tab.until(isSaved)
    await tab.goTo("Label", "selectable")
    await tab.click("Next portion")
    await tab.appears("#remark")
    tabs.push(tab)
  }

  // Each tab is kept busy until then, so that it can't hear of the others' saves first.
  const moment = Date.now() + 3000
  await Promise.all(tabs.map((tab, i) => tab.evaluate(`{
    while (Date.now() < ${moment}) {}
    const field = document.querySelector("#remark")
    field.value = "${names[i]}"
    field.dispatchEvent(new Event("input", { bubbles: true }))
    field.form.requestSubmit()
  }`)))

  // The example has two remarks of its own.
  const pinned = tab => tab.evaluate(`${texts("#remarks q")}.slice(2).join()`)
  for (const [i, tab] of tabs.entries()) {
    await tab.until(`${texts(".toast")}.join().split("(other version)").length === 3`)
    assert.equal(await pinned(tab), names[i])
  }

  const fresh = await openTab()
  const kept = []
  for (const row of names.keys()) {
    await fresh.inSheets(async () => {
      await fresh.until(`${elements(".sheets li")}.length === ${names.length}`)
      await fresh.clickOn(`.sheets li:nth-child(${row + 1}) .plain`)
    })

    kept.push({ title: await fresh.evaluate(title), remark: await pinned(fresh) })
  }

  const other = `${exampleTitle} (other version)`
  assert.deepEqual(kept.map(sheet => sheet.title).sort(), [exampleTitle, other, other])
  assert.deepEqual(kept.map(sheet => sheet.remark).sort(), names.toSorted())
}

await run(saveTogether)

#!/usr/bin/env node
// Changes a sheet quickly in one tab of the built page, while another only shows it.
import assert from "node:assert/strict"
import { setTimeout as sleep } from "node:timers/promises"
import { element, exampleTitle, isSaved, openTab, run, texts, title } from "./page.mjs"

const slider = element("[aria-label='Slant to aim for']")

// This runs in the page. While `news` is a list, what other tabs say they've saved waits there, as
// it does for a tab that's busy.
function holdBackNews() {
  addEventListener("storage", event => {
    if (!window.news || !event.isTrusted) return
    event.stopImmediatePropagation()
    news.push(new StorageEvent("storage", event))
  }, { capture: true })
}

// Moves the slant a degree at a time, and returns once that's saved.
async function slide(tab, from, to, perSecond) {
  await tab.evaluate(`{
    let slant = ${from}
    const timer = setInterval(() => {
      ${slider}.value = slant += ${Math.sign(to - from)}
      ${slider}.dispatchEvent(new Event("input", { bubbles: true }))
      if (slant === ${to}) clearInterval(timer)
    }, ${1000 / perSecond})
  }`)
  await tab.until(`${slider}.value === "${to}" && ${isSaved}`)
}

function titlesListed(tab) {
  return tab.inSheets(async () => {
    const titles = await tab.evaluate(texts(".sheets b"))
    await tab.click("Close")
    return titles.sort()
  })
}

async function hearOneAtATime(tab) {
  await tab.until(`news.length > 0`)
  while (await tab.evaluate(`news.length > 0 && dispatchEvent(news.shift())`)) await sleep(40)
  await tab.evaluate(`news = null`)
}

async function watch(changing, showing, titles) {
  async function expectSlant(slant) {
    await showing.until(`${title} !== "${exampleTitle}" || ${slider}?.value === "${slant}"`)
    assert.equal(await showing.evaluate(title), exampleTitle)
    for (const tab of [showing, changing]) assert.deepEqual(await titlesListed(tab), titles)
  }

  await showing.evaluate(`news = []`)
  await slide(changing, 52, 56, 5)
  await hearOneAtATime(showing)
  await expectSlant(56)

  for (let turn = 0; turn < 10; turn++) {
    const [from, to] = turn % 2 === 0 ? [56, 86] : [86, 56]
    await slide(changing, from, to, [36, 30, 45][turn % 3])
    await expectSlant(to)
  }
}

await run(async () => {
  const changing = await openTab()
  await changing.until(isSaved)
  const showing = await openTab(`(${holdBackNews})()`)
  await watch(changing, showing, [exampleTitle])

  await changing.click("Blank sheet")
  await changing.inSheets(() => changing.click(`Open ${exampleTitle}`))
  await changing.until(`${title} === "${exampleTitle}"`)
  await watch(changing, showing, [exampleTitle, "Practice 1"])

  // It's deleted before the other tab has heard of its last changes.
  await showing.evaluate(`news = []`)
  await slide(changing, 56, 60, 5)
  await changing.openSheets()
  await changing.click(`Delete ${exampleTitle}`)
  await changing.shows("gone for good")
  await changing.click("Delete")
  await changing.until(`${title} === "Practice 1" && ${isSaved}`)
  await hearOneAtATime(showing)
  await showing.until(`${title} === "Practice 1"`)
  assert.deepEqual(await titlesListed(showing), ["Practice 1"])
})

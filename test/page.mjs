// What the scripts here do on the built page. Places on the paper are [x, y], in millimetres.
import assert from "node:assert/strict"
import { openWindow } from "./chromium.mjs"

export { run } from "./chromium.mjs"

export const exampleTitle = "Example: the Linden envelope"

// These are expressions for the page to evaluate.
export const element = selector => `document.querySelector(${JSON.stringify(selector)})`
export const elements = selector => `[...document.querySelectorAll(${JSON.stringify(selector)})]`
export const texts = selector => `${elements(selector)}.map(it => it.textContent)`
export const title = `${element(".sheet-bar > input")}?.value`

// The page objects to being closed until its changes are on disk.
export const isSaved = `dispatchEvent(new Event("beforeunload", { cancelable: true }))`

// Where a place is in the window, given the paper's box.
export function inWindow(paper, [x, y]) {
  const scale = paper.width / 180
  return { x: paper.x + x * scale, y: paper.y + y * scale }
}

export async function timed(name, steps) {
  const began = Date.now()
  await steps()
  console.log(`${name}: ${Date.now() - began} ms`)
}

// This runs in the page, and returns the file's size.
function chooseFile(contents) {
  const chosen = new DataTransfer()
  chosen.items.add(new File([JSON.stringify(contents)], "sheet.json"))
  const field = document.querySelector("input[type=file]")
  const size = chosen.files[0].size
  field.files = chosen.files
  field.dispatchEvent(new Event("change", { bubbles: true }))
  return size
}

// `prelude` is a script that runs before the page's own.
export async function openTab(prelude = "") {
  const { command, evaluate, until } = await openWindow(prelude)
  const appears = selector => until(`${element(selector)} !== null`)
  const goes = selector => until(`${element(selector)} === null`)
  const shows = text => until(`document.body.textContent.includes(${JSON.stringify(text)})`)

  const clickOn = selector => evaluate(`${element(selector)}.click()`)

  // A button's name is its label, or else its text.
  const click = (name, among = "button") => evaluate(`${elements(among)}
    .find(it => (it.ariaLabel ?? it.textContent) === ${JSON.stringify(name)}).click()`)

  // `kind` is "writable" or "selectable", which is what the paper is after that button.
  async function goTo(button, kind) {
    await click(button)
    await appears(`#paper.${kind}`)
  }

  // Its box once the page has been drawn, and the browser has adjusted the scroll.
  const paper = () => evaluate(`new Promise(drawn => requestAnimationFrame(() => setTimeout(drawn)))
    .then(() => ${element("#paper")}.getBoundingClientRect().toJSON())`)

  const mouse = (type, point, more) =>
    command("Input.dispatchMouseEvent", { type, ...point, button: "left", ...more })
  const stylus = (type, point, force) => mouse(type, point, { pointerType: "pen", force })
  const touch = (type, ...touchPoints) => command("Input.dispatchTouchEvent", { type, touchPoints })

  async function key(key) {
    const text = key.length === 1 ? key : undefined
    await command("Input.dispatchKeyEvent", { type: "keyDown", key, text })
    await command("Input.dispatchKeyEvent", { type: "keyUp", key })
  }

  // Opens the list of sheets, takes these steps, and waits for them to have closed it.
  async function inSheets(steps) {
    await openSheets()
    const result = await steps()
    await goes(".sheets")
    return result
  }

  async function openSheets() {
    await click("Sheets")
    await appears(".sheets")
  }

  // Opens a file that's nearly as large as can be opened. `build` runs in the page, so that its
  // 20 MB needn't be sent there, and returns the strokes and the labels of an upright sheet.
  const openLargeFile = (name, build, ...recipe) => inSheets(async () => {
    const size = await evaluate(`{
      const { strokes, labels } = (${build})(...${JSON.stringify(recipe)})
      const marks = { stet_version: 2, labels }
      const sheet = { strokes, is_sealed: true, marks, standard: { slant_degrees: 90 } };
      (${chooseFile})({ title: "${name}", sheet })
    }`)
    assert(19_000_000 < size && size <= 20_000_000, `the file has ${size} bytes`)
    await until(`${title} === "${name}"`)
  })

  await appears("#paper")
  return {
    command, evaluate, until, appears, shows, click, clickOn, goTo,
    paper, mouse, stylus, touch, key, openSheets, inSheets, openLargeFile,
  }
}

// Opens a tab, which the script has to close, and has the steps that the scripts share.
import assert from "node:assert/strict"
import { setTimeout as sleep } from "node:timers/promises"
import { openTab } from "./chromium.mjs"

export const tab = await openTab()
await tab.send("Page.enable")
await tab.send("Page.setDownloadBehavior", { behavior: "deny" })
await tab.send("Emulation.setFocusEmulationEnabled", { enabled: true })

// The window starts narrow, and then the page has to be scrolled to reach some of its buttons.
export const widenWindow = () =>
  tab.send("Emulation.setDeviceMetricsOverride", { width: 1000, height: 700, deviceScaleFactor: 1, mobile: false })

// Runs this function in each page that's loaded from now on, before the page's own code. It and its
// arguments get there as source code.
export const beforeEachPage = (run, ...sources) =>
  tab.send("Page.addScriptToEvaluateOnNewDocument", { source: `(${run})(${sources})` })

export async function evaluate(expression) {
  const reply = await tab.send("Runtime.evaluate", { expression, returnByValue: true })
  assert.equal(reply.exceptionDetails, undefined)
  return reply.result.value
}

export async function until(what, expression, isRight, patienceMs = 30_000) {
  const deadline = Date.now() + patienceMs
  for (let value; !isRight(value = await evaluate(expression)); await sleep(20)) {
    assert(Date.now() < deadline, `not ok: ${what}. It ended with ${JSON.stringify(value)}`)
  }
  console.log(`ok: ${what}`)
}

export const keys = {
  space: { key: " ", code: "Space" },
  a: { key: "a", code: "KeyA" },
  g: { key: "g", code: "KeyG" },
  escape: { key: "Escape", code: "Escape", windowsVirtualKeyCode: 27 },
  home: { key: "Home", code: "Home", windowsVirtualKeyCode: 36 },
  end: { key: "End", code: "End", windowsVirtualKeyCode: 35 },
}
export const keyDown = key => tab.send("Input.dispatchKeyEvent", { type: "keyDown", ...key })
export const keyUp = key => tab.send("Input.dispatchKeyEvent", { type: "keyUp", ...key })

export const button = label =>
  `[...document.querySelectorAll("button")].find(it => it.innerText === "${label}")`

export const readout = "[...document.querySelectorAll('.readout span')].map(it => it.innerText).join(' ')"
export const readoutMatches = (pattern, patienceMs) =>
  until(`the readout matches ${pattern}`, readout, shown => pattern.test(shown), patienceMs)

export const noticeSays = text =>
  until(`a notice says "${text}"`, "document.body.innerText", shown => shown.includes(text))

export const caption = "document.querySelector('.caption').innerText.replace(/\\s+/g, ' ')"

// Loads the page afresh, even if only the fragment differs.
export async function load(url) {
  await tab.send("Page.navigate", { url: "about:blank" })

  // On a busy machine, Chromium may never answer a navigation that overtakes another.
  await until("the tab is blank", "location.href === 'about:blank' && document.readyState === 'complete'", Boolean)
  await tab.send("Page.navigate", { url })
  await until("the page opens", "document.querySelector('#map') !== null", Boolean)
}

export async function middleOf(element) {
  const box = await evaluate(`${element}.getBoundingClientRect().toJSON()`)
  return { x: box.x + box.width / 2, y: box.y + box.height / 2 }
}

// The browser takes these for a person's, as it does the keys, so it lets them start the sound.
export const mouse = (type, place) =>
  tab.send("Input.dispatchMouseEvent", { type, button: "left", clickCount: 1, ...place })
export const touchAt = (timestamp, type, ...touchPoints) =>
  tab.send("Input.dispatchTouchEvent", { type, touchPoints, timestamp })
export const touch = (...details) => touchAt(undefined, ...details)

export async function clickAsPerson(label) {
  const place = await middleOf(button(label))
  await mouse("mousePressed", place)
  await mouse("mouseReleased", place)
}

// This gives the page no right to make sound.
export const clickByScript = label => evaluate(`${button(label)}.click()`)

// Records a second of Space.
export async function recordSpace() {
  await clickByScript("Record")
  await keyDown(keys.space)
  await sleep(1000)
  await keyUp(keys.space)
  await clickByScript("Finish")
  await readoutMatches(/^Your take/)
}

#!/usr/bin/env node
// Has the built page hear of each event 0.8 s late, as it does when it's busy painting, and watches
// for when the replay has it. A page test's events are never late.
import assert from "node:assert/strict"
import { setTimeout as sleep } from "node:timers/promises"
import { serve } from "./support/chromium.mjs"
import {
  button, clickByScript, evaluate, keyDown, keyUp, keys, load, middleOf, mouse, readout,
  readoutMatches, tab, touch, touchAt, widenWindow,
} from "./support/page.mjs"

// The times here are in seconds.
const delay = 0.8
const now = () => Date.now() / 1000

const site = await serve(process.env.SITE)

const find = selector => `document.querySelector('${selector}')`
const [map, inTune, firstDot] = ["#map", "[role=switch]", ".handle"].map(find)
const levelThree = "document.querySelectorAll('.rung')[2]"
const isPressed = label => `${button(label)}.ariaPressed === "true"`
const hasBends = count => `document.querySelectorAll(".handle").length === ${count}`

// Each of these gives a step, which is told when it was taken.
const mouseOn = (element, type, more) => async timestamp =>
  mouse(type, { ...await middleOf(element), ...more, timestamp })
const click = element => async timestamp => {
  for (const type of ["mousePressed", "mouseReleased"]) await mouseOn(element, type)(timestamp)
}
const dragUp = element => async timestamp => {
  const { x, y } = await middleOf(element)
  await mouse("mousePressed", { x, y, timestamp })
  await mouse("mouseMoved", { x, y: y - 20, timestamp })
  await mouse("mouseReleased", { x, y: y - 20, timestamp })
}
const finger = (id, type, element) => async timestamp =>
  touchAt(timestamp, type, { id, ...await middleOf(element) })
const deleteFirstDot = async timestamp => {
  await click(firstDot)(timestamp)
  await keyDown({ key: "Delete", timestamp })
}
const cancelTouch = timestamp => touchAt(timestamp, "touchCancel")

// This runs in the page. It notes each frame of a replay, and which of these things it shows.
function watchReplay(...shows) {
  window.replayed = []
  new MutationObserver(() => {
    const progress = document.querySelector("progress")
    if (progress) replayed.push({ time: progress.value / 100, shown: shows.map(it => it()) })
  }).observe(document.body, { subtree: true, childList: true, attributes: true })
}

// Gives the time at which the take starts.
async function startTake() {
  await load(site)
  await clickByScript("Record")
  const start = now()
  await keyDown({ ...keys.a, timestamp: start })
  return start
}

// The steps are taken from 1 s into a take. Each has its name, what it does, what then shows, and
// whether it only counts from when the page hears of it.
async function expectInReplay(start, ...steps) {
  const times = []
  await sleep(1000 * (1 + delay))
  for (const [, act] of steps) {
    const timestamp = now() - delay
    times.push(timestamp - start)
    await act(timestamp)
    await sleep(500)
  }

  await clickByScript("Finish")
  await keyUp(keys.a)
  await evaluate(`(${watchReplay})(${steps.map(([, , shows]) => `() => ${shows}`)})`)
  await clickByScript("Replay")
  await readoutMatches(/^Replaying/)
  await readoutMatches(/^Your take/)

  let frames = await evaluate("replayed")
  for (const [index, [what, , , isLate]] of steps.entries()) {
    const first = frames.findIndex(it => it.shown[index])
    assert(first > 0, `not ok: the replay doesn't have ${what}`)
    const [from, to, time] = [frames[first - 1].time, frames[first].time, times[index]]
    const report = `${what} at ${time.toFixed(2)} s is replayed between ${from} and ${to} s`
    assert(isLate ? to >= time + delay - 0.05 : from <= time + 0.05 && to >= time - 0.05, `not ok: ${report}`)
    console.log(`ok: ${report}`)
    frames = frames.slice(first)
  }
}

// Stet hands the paper a copy of a drag's first move, which has lost its time, so that one is prompt.
async function dragAndCancelLate() {
  const start = await startTake()
  const { x, y } = await middleOf(firstDot)
  await touch("touchStart", { x, y })
  await touch("touchMove", { x, y: y + 20 })
  const height = `-${firstDot}.getAttribute("cy")`
  await expectInReplay(
    start,
    ["dragging a dot", timestamp => touchAt(timestamp, "touchMove", { x, y: y + 60 }), `${height} < 0`],
    ["the browser's canceling that drag", cancelTouch, `${height} === 34`, true],
  )
}

// These two count from when the page hears of them.
async function escapeAndReplayLate() {
  const start = await startTake()
  await sleep(1000 * (1 + delay))
  await keyDown({ ...keys.escape, timestamp: start + 1 })
  await readoutMatches(/^Your take/)
  const shown = await evaluate(readout)
  assert(shown >= "Your take 0:01.8", `not ok: a late Escape left "${shown}"`)

  // Otherwise the replay would skip what came before the page heard of the click.
  await sleep(1000)
  await evaluate(`(${watchReplay})()`)
  await click(button("Replay"))(now() - delay)
  await readoutMatches(/^Replaying/)
  assert.equal(await evaluate("replayed[0].time"), 0)
}

try {
  await widenWindow()
  await dragAndCancelLate()
  await escapeAndReplayLate()
  await expectInReplay(
    await startTake(),
    ["a click on Buzz", click(button("Buzz")), isPressed("Buzz")],
    ["a click on Snowflake", click(button("Snowflake")), isPressed("Snowflake")],
    ["a click on Add a bend", click(find('[aria-label="Add a bend"]')), hasBends(4)],
    ["a click on Undo", click(find("[aria-label=Undo]")), hasBends(3)],
    ["a click on Redo", click(find("[aria-label=Redo]")), hasBends(4)],
    ["a click on In tune", click(inTune), `${inTune}.checked`],
    ["a scroll on the map", mouseOn(map, "mouseWheel", { deltaX: 0, deltaY: -100 }), `!(${isPressed("Buzz")})`],
  )

  // This comes last, since Chromium gives a later page no touches once two have been canceled.
  await expectInReplay(
    await startTake(),
    ["a click on level 3", click(`${levelThree}.querySelector("b")`), `${levelThree}.ariaPressed === "true"`],
    ["pressing G", timestamp => keyDown({ ...keys.g, timestamp }), isPressed("G")],
    ["letting go of G", timestamp => keyUp({ ...keys.g, timestamp }), isPressed("A")],
    ["the mouse on H", mouseOn(button("H"), "mousePressed"), isPressed("H")],
    ["letting go of H", mouseOn(button("H"), "mouseReleased"), isPressed("A")],
    ["deleting a dot", deleteFirstDot, hasBends(3)],
    ["dragging the map", dragUp(map), `!(${isPressed("Tune")})`],
    ["a finger on K", finger(1, "touchStart", button("K")), isPressed("K")],
    ["a second finger on In tune", finger(2, "touchStart", inTune), `${inTune}.checked`],
    ["an interrupted touch", cancelTouch, isPressed("A")],
    ["Play it for me", click(button("Play it for me")), `${levelThree}.ariaPressed === "false"`],
  )
} finally {
  await tab.close()
}

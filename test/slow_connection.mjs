#!/usr/bin/env node
// Holds up the built page's sound as a take is replayed, and counts the notes that are heard.
import assert from "node:assert/strict"
import { setTimeout as sleep } from "node:timers/promises"
import { serve } from "./support/chromium.mjs"
import { listenWithMeter } from "./support/ear.mjs"
import {
  clickAsPerson, clickByScript, evaluate, keyDown, keyUp, keys, load, readout, readoutMatches, tab,
  widenWindow,
} from "./support/page.mjs"

// This says whether the sound's script arrives, once it has taken its time.
let soundArrives = () => true
const site = await serve(process.env.SITE, path => !path.includes("/audio-") || soundArrives())

// Gives the link to six taps of A at Buzz. Each is 200 ms long, and starts 600 ms after the last.
async function recordSixNotes() {
  await load(site)
  await clickByScript("Buzz")
  await sleep(2500)
  await clickByScript("Record")
  const start = Date.now() / 1000
  for (let note = 0; note < 6; note++) {
    for (const [send, at] of [[keyDown, 0.6 * note], [keyUp, 0.6 * note + 0.2]]) {
      await sleep(Math.max(1000 * (start + at) - Date.now(), 0))
      await send({ ...keys.a, timestamp: start + at })
    }
  }
  await clickByScript("Finish")
  await evaluate("navigator.clipboard.writeText = async text => { window.copied = text }")
  await clickByScript("Copy a link to this take")
  return evaluate("copied")
}

// A whole note is over 200 ms, since it takes a moment to die away.
async function expectWholeNotes(what, count) {
  await sleep(300)
  const notes = await evaluate("notes()")
  assert(notes.length === count && notes.every(it => it >= 200), `not ok: ${what} had notes of [${notes}] ms`)
  console.log(`ok: ${what} had notes of [${notes}] ms`)
}

async function waitForTheSound(link) {
  soundArrives = () => sleep(4000, true)
  await load(link)
  await clickAsPerson("Replay")
  await sleep(3000)
  const shown = await evaluate(readout)
  await readoutMatches(/^Replaying/)
  await readoutMatches(/^Shared take/)
  await expectWholeNotes("a replay whose sound took 4 s to load", 6)
  assert.equal(shown.trim(), "Waiting for the sound")
}

async function escapeFromTheWait(link) {
  soundArrives = () => sleep(4000, true)
  await load(link)
  await clickAsPerson("Replay")
  await sleep(1000)
  await keyDown(keys.escape)
  for (const end = Date.now() + 4500; Date.now() < end; await sleep(100)) {
    assert.match(await evaluate(readout), /^Shared take/)
  }
  await expectWholeNotes("a wait that Escape ended", 0)
}

// The replay is shown in silence, and then a click lets the sound in.
async function soundComesMidway(link, why, start) {
  await load(link)
  await start()
  await readoutMatches(/^Replaying 0:01\./)
  await expectWholeNotes(`a replay that ${why}, so far,`, 0)
  soundArrives = () => true
  await clickAsPerson("Copy a link to this take")
  await readoutMatches(/^Shared take/)
  await expectWholeNotes(`a replay that ${why} at first`, 6)
}

try {
  await widenWindow()
  await listenWithMeter("synth")
  const link = await recordSixNotes()
  await waitForTheSound(link)
  await escapeFromTheWait(link)
  soundArrives = () => sleep(500, false)
  await soundComesMidway(link, "couldn't load its sound", () => clickAsPerson("Replay"))
  await soundComesMidway(link, "the browser held back", () => clickByScript("Replay"))
} finally {
  await tab.close()
}

#!/usr/bin/env node
// Records the longest "Play it for me" while the map paints five frames a second, and checks that
// the walk, its replay and its file keep time with each other. It takes some five minutes:
//
//     stet build && SITE=site/tmp/site slow/longest_take.mjs
import assert from "node:assert/strict"
import { setTimeout as sleep } from "node:timers/promises"
import { serve } from "../test/support/chromium.mjs"
import { listenWithMeter } from "../test/support/ear.mjs"
import {
  beforeEachPage, clickAsPerson, clickByScript, evaluate, load, readoutMatches, tab, until,
  widenWindow,
} from "../test/support/page.mjs"

// These two run in the page.
function slowDownPainting() {
  const clearRect = CanvasRenderingContext2D.prototype.clearRect
  CanvasRenderingContext2D.prototype.clearRect = function (...box) {
    for (const start = performance.now(); performance.now() < start + 200; ) {}
    clearRect.apply(this, box)
  }
}

// The file's outline is its loudness every 10 ms, as the meter's is.
function catchLinkAndFile() {
  navigator.clipboard.writeText = async text => { window.copied = text }
  const createObjectURL = URL.createObjectURL
  URL.createObjectURL = blob => {
    if (blob.type !== "text/javascript") blob.arrayBuffer().then(bytes => {
      const samples = new Int16Array(bytes, 44)
      const left = at => Array.from({ length: 480 }, (_, i) => samples[2 * (480 * at + i)])
      window.saved = {
        peak: samples.reduce((most, it) => Math.max(most, Math.abs(it)), 0),
        outline: Array.from({ length: samples.length / 960 }, (_, at) => Math.hypot(...left(at))),
      }
    })
    return createObjectURL(blob)
  }
}

const site = await serve(process.env.SITE)
const patienceMs = 180_000

function correlation(one, other) {
  const centered = values => {
    const mean = values.reduce((sum, it) => sum + it) / values.length
    return values.map(it => it - mean)
  }
  const [xs, ys] = [centered(one), centered(other)]
  return xs.reduce((sum, x, i) => sum + x * ys[i], 0) / Math.hypot(...xs) / Math.hypot(...ys)
}

// Finds ten seconds of the file in what was heard. Both sounds are timed from their first samples.
function expectInTime(what, heard, file) {
  const start = heard.findIndex(it => it > 1e-3)
  for (const second of [15, 60, 109]) {
    const part = file.slice(100 * second, 100 * second + 1000)
    const matches = Array.from({ length: 101 }, (_, i) => {
      const from = start + 100 * second + i - 50
      return { lateMs: 10 * (i - 50), likeness: correlation(part, heard.slice(from, from + 1000)) }
    })
    const best = matches.reduce((one, other) => other.likeness > one.likeness ? other : one)
    const report = `at ${second} s, ${what} matches the file: ${JSON.stringify(best)}`
    assert(Math.abs(best.lateMs) <= 50 && best.likeness > 0.8, `not ok: ${report}`)
    console.log(`ok: ${report}`)
  }
}

try {
  await widenWindow()
  await listenWithMeter("speakers")
  await beforeEachPage(slowDownPainting)
  await beforeEachPage(catchLinkAndFile)
  await load(site)

  // This wakes the sound, so that the walk is heard from its start.
  await clickAsPerson("Play it for me")
  await clickByScript("Stop")
  await sleep(4000)
  await evaluate("outline.length = 0")
  await clickByScript("Record")
  await clickByScript("Play it for me")
  await readoutMatches(/^Your take/, patienceMs)
  const walk = await evaluate("outline")
  await clickByScript("Stop")

  await clickByScript("Copy a link to this take")
  await until("its link is copied", "window.copied", Boolean)
  assert((await evaluate("copied")).length <= 8000)

  const began = Date.now()
  await clickByScript("Save sound")
  await until("its sound is saved", "window.saved", Boolean, patienceMs)
  const { peak, outline } = await evaluate("saved")
  assert.deepEqual([peak, outline.length], [29_204, 12_200])
  console.log(`ok: the file of 122 s took ${(Date.now() - began) / 1000} s to make`)
  expectInTime("the walk", walk, outline)

  await sleep(3000)
  await evaluate("outline.length = 0")
  await clickByScript("Replay")
  await readoutMatches(/^Replaying/)
  await readoutMatches(/^Your take/, patienceMs)
  expectInTime("the replay", await evaluate("outline"), outline)
} finally {
  await tab.close()
}

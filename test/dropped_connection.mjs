#!/usr/bin/env node
// Cuts the built page's connection before it has loaded what makes its sound, which a page test can't do.
import assert from "node:assert/strict"
import { setTimeout as sleep } from "node:timers/promises"
import { serve } from "./support/chromium.mjs"
import { listenWithMeter } from "./support/ear.mjs"
import {
  button, caption, clickAsPerson, clickByScript, evaluate, keyDown, keyUp, keys, load, middleOf,
  mouse, noticeSays, readoutMatches, recordSpace, tab, touch, until, widenWindow,
} from "./support/page.mjs"

let isConnected = true
const site = await serve(process.env.SITE, () => isConnected)

const blamesConnection = () => until("the caption speaks of the connection", caption, shown => {
  assert(!shown.includes("browser"), `not ok: the caption is "${shown}"`)
  return shown.includes("couldn't be loaded") && shown.includes("Check the connection")
})

async function holdSpaceTwice() {
  await load(site)
  isConnected = false
  await keyDown(keys.space)
  await blamesConnection()
  await keyUp(keys.space)
  await clickAsPerson("Snowflake")

  isConnected = true
  await keyDown(keys.space)
  await until("Space sounds once the connection is back", "isSounding()", Boolean)
  await until("the usual caption returns", caption, shown => shown.startsWith("A tune"))
  await keyUp(keys.space)

  const preset = "document.querySelector('.presets [aria-pressed=true]').innerText"
  assert.equal(await evaluate(preset), "Snowflake")
  await evaluate("document.querySelector('[aria-label=Undo]').click()")
  await until("the drawing kept its Undo", preset, shown => shown === "Headland")
}

const map = "document.querySelector('#map')"

// Each way to ask for sound, and how to stop asking.
const ways = {
  "a letter": [() => keyDown(keys.g), () => keyUp(keys.g)],
  "the mouse on the map": [
    async () => mouse("mousePressed", await middleOf(map)),
    async () => mouse("mouseReleased", await middleOf(map)),
  ],
  "a finger on a key": [async () => touch("touchStart", await middleOf(button("A"))), () => touch("touchEnd")],
  "Play it for me": [() => clickByScript("Play it for me"), () => clickByScript("Stop")],
  "Replay": [() => clickByScript("Replay"), () => keyDown(keys.escape)],
}

async function recordBuzz() {
  await clickByScript("Record")
  await clickAsPerson("Play it for me")
  await sleep(2000)
  await keyDown(keys.escape)
  await readoutMatches(/^Your take/)
}

async function expectItsShown(way) {
  if (way === "Replay") await readoutMatches(/^Replaying/)
}

async function failTwiceAndRecover(way, [start, stop]) {
  await load(site)
  isConnected = false
  await clickAsPerson("Buzz")
  await blamesConnection()
  await start()
  await expectItsShown(way)
  await sleep(300)
  await blamesConnection()
  await stop()
  await sleep(300)

  isConnected = true
  await start()
  await until(`${way} sounds once the connection is back`, "isSounding()", Boolean)
  await until("the usual caption returns", caption, shown => shown.startsWith("A buzz"))
  await stop()
}

async function saveTwice() {
  await load(site)
  await recordSpace()
  await evaluate("URL.createObjectURL = file => { window.savedBytes = file.size; return 'blob:' }")
  isConnected = false
  await clickByScript("Save sound")
  await noticeSays("The sound couldn't be made. Check the connection.")

  isConnected = true
  await clickByScript("Save sound")
  await until("Save sound gives the file once the connection is back", "window.savedBytes", size => size > 500_000)
}

// A page with no https has no audio worklet.
async function blameTheBrowser(lack) {
  await load(site)
  await evaluate(`delete ${lack}`)
  for (const way of ["a letter", "Replay"]) {
    const [start, stop] = ways[way]
    await start()
    await expectItsShown(way)
    await sleep(300)
    await until(`the browser is blamed if it has no ${lack}`, caption, shown => shown.includes("This browser"))
    await stop()
  }
}

try {
  await widenWindow()
  await listenWithMeter("synth")
  await holdSpaceTwice()
  await recordBuzz()
  for (const [way, steps] of Object.entries(ways)) await failTwiceAndRecover(way, steps)
  for (const lack of ["window.AudioContext", "BaseAudioContext.prototype.audioWorklet"]) {
    await blameTheBrowser(lack)
  }
  await saveTwice()
} finally {
  await tab.close()
}

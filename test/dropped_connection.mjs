#!/usr/bin/env node
// Cuts the built page's connection before it has loaded its sound, which a page test can't do.
import assert from "node:assert/strict"
import { serve } from "./support/chromium.mjs"
import { startListening } from "./support/ear.mjs"
import { caption, evaluate, keyDown, keyUp, keys, load, press, tab, until } from "./support/page.mjs"

let isConnected = true
const site = await serve(process.env.SITE, () => isConnected)

const blamesConnection = () => until("the caption speaks of the connection", caption, shown => {
  assert(!shown.includes("browser"), `not ok: the caption is "${shown}"`)
  return shown.includes("couldn't be loaded") && shown.includes("Check the connection")
})

async function holdSpaceTwice() {
  await load(site)
  isConnected = false
  await keyDown(keys.space)
  await blamesConnection()
  await keyUp(keys.space)
  await press("Snowflake")

  isConnected = true
  await keyDown(keys.space)
  await until("Space sounds once the connection is back", "isSounding()", Boolean)
  await until("the usual caption returns", caption, shown => shown.startsWith("A tune"))
  await keyUp(keys.space)

  const preset = "document.querySelector('.presets [aria-pressed=true]').innerText"
  assert.equal(await evaluate(preset), "Snowflake")
  await evaluate("document.querySelector('[aria-label=Undo]').click()")
  await until("the drawing kept its Undo", preset, shown => shown === "Headland")
}

try {
  await startListening()
  await holdSpaceTwice()
} finally {
  await tab.close()
}

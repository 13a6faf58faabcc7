#!/usr/bin/env node
// Taps the built page's buttons with a second finger, and listens for a break in the sound.
import assert from "node:assert/strict"
import { setTimeout as sleep } from "node:timers/promises"
import { serve } from "./support/chromium.mjs"
import { listenWithMeter } from "./support/ear.mjs"
import { button, evaluate, load, middleOf, tab, touch, until, widenWindow } from "./support/page.mjs"

const levelTwo = "document.querySelectorAll('.rung')[1]"

async function tap(element, rate) {
  const second = { id: 2, ...await middleOf(element) }
  await touch("touchStart", second)
  await sleep(50)
  await touch("touchEnd", second)
  await until(`level 2 shows ${rate}`, `${levelTwo}.querySelector('small')?.innerText`, shown => shown === rate)
}

try {
  await widenWindow()
  await listenWithMeter("synth")
  await load(await serve(process.env.SITE))
  await touch("touchStart", { id: 1, ...await middleOf(button("A")) })
  await tap("document.querySelector('[aria-label=\"Zoom in\"]')", "4.53 s")
  await until("the second finger's tap lets the sound start", "isSounding()", Boolean)
  const start = await evaluate("peaks.length")
  await tap(button("Buzz"), "640 Hz")
  for (const isFollowed of ["true", "false"]) {
    await tap(`${levelTwo}.querySelector('b')`, "640 Hz")
    await until(`following is ${isFollowed}`, `${levelTwo}.ariaPressed`, it => it === isFollowed)
  }
  await tap(button("Snowflake"), "512 Hz")

  const quietest = await evaluate(`Math.min(...peaks.slice(${start}))`)
  assert(quietest > 1e-3, `not ok: the sound sank to ${quietest}`)
  console.log(`ok: the sound never stops, and is ${quietest} at its quietest`)
} finally {
  await tab.close()
}

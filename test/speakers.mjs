#!/usr/bin/env node
// Plays the built page with real keys, and listens to what it sends to the speakers. A page test
// can't, since it has no audio thread. This runs in real time, so each step waits for what it
// should hear, and a slow machine only makes it take longer.
import assert from "node:assert/strict"
import { setTimeout as sleep } from "node:timers/promises"
import { serve } from "./support/chromium.mjs"
import { listenWith } from "./support/ear.mjs"
import {
  button, clickByScript, evaluate, keyDown, keyUp, keys, load, middleOf, mouse, readoutMatches, tab,
  touch, until,
} from "./support/page.mjs"

// The ramp's corners are the notes 0, 4, 9 and -5. The notch is the loudest drawing that's known.
const ramp = "?coast=75_30_150_60_225_-30"
const notch = "?coast=37_-30_74_-30_111_0_148_0_185_0_222_0_259_0"

// This ear needs no script of its own, so the page keeps its content policy.
function analyser() {
  let sampleRate, sides

  const peak = samples => samples.reduce((most, it) => Math.max(most, Math.abs(it)), 0)

  function strength(samples, semitones) {
    const turn = 2 * Math.PI * 128 * 2 ** (semitones / 12) / sampleRate
    const along = wave => samples.reduce((sum, it, i) => sum + it * wave(turn * i), 0)
    return Math.hypot(along(Math.cos), along(Math.sin))
  }

  function lastTenth(ear) {
    const samples = new Float32Array(ear.fftSize)
    ear.getFloatTimeDomainData(samples)
    return samples.slice(-sampleRate / 10)
  }

  // How many cents the strongest pitch near this one is above it.
  window.centsFrom = hertz => {
    const heard = sides ? lastTenth(sides[0]) : []
    if (peak(heard) < 0.05) return null
    const samples = heard.map((it, i) => it * Math.sin(Math.PI * i / heard.length) ** 4)
    const semitones = 12 * Math.log2(hertz / 128)
    const strengths = Array.from({ length: 121 }, (_, i) => strength(samples, semitones + (i - 60) / 100))
    return strengths.indexOf(Math.max(...strengths)) - 60
  }

  // Measures the last tenth of a second. The pitch is in semitones above 128 Hz.
  window.listen = () => {
    if (!sides) return { peak: 0, echo: 0, pitch: null }
    const [left, right] = sides.map(lastTenth)
    const strengths = Array.from({ length: 25 }, (_, i) => strength(left, i - 12))
    return {
      peak: Math.max(peak(left), peak(right)),
      echo: peak(left.map((it, i) => it - right[i])),  // Only the echo differs between the ears.
      pitch: peak(left) > 0.05 ? strengths.indexOf(Math.max(...strengths)) - 12 : null,
    }
  }

  return context => {
    const splitter = context.taps.speakers.connect(new ChannelSplitterNode(context))
    sampleRate = context.sampleRate
    sides = [0, 1].map(side => splitter.connect(new AnalyserNode(context, { fftSize: 32768 }), side))
  }
}

const site = await serve(process.env.SITE)

const hear = (what, isRight) => until(what, "listen()", isRight)

async function pressOnVolume(key) {
  await evaluate("document.querySelector('[aria-label=Volume]').focus({ preventScroll: true })")
  await keyDown(key)
  await keyUp(key)
}

const middleOfMap = () => middleOf("document.querySelector('#map')")

async function scrollIn(octaves) {
  const place = await middleOfMap()
  const wheel = { type: "mouseWheel", deltaX: 0, deltaY: -200 * octaves }
  await tab.send("Input.dispatchMouseEvent", { ...wheel, ...place })
}

async function zoomToBuzz() {
  await clickByScript("Buzz")
  await levelOneReaches("128 Hz")
}

const levelOneReaches = rate => until(
  `level 1 reaches ${rate}`,
  "document.querySelector('.rung small').textContent",
  shown => shown === rate,
)

// Gives a check that passes once the sound has sunk and then doubled this many times.
function struck(times) {
  let lowest = Infinity
  return ({ peak }) => {
    lowest = Math.min(lowest, peak)
    if (peak > 2 * lowest) [lowest, times] = [Infinity, times - 1]
    return times === 0
  }
}

async function playTheRamp() {
  await load(site + ramp)
  await zoomToBuzz()
  await keyDown(keys.space)
  await hear("Space plays a buzz at 128 Hz", it => it.pitch === 0 && it.peak > 0.12)
  await sleep(1000)  // The echo builds up.
  await hear("it has a quieter echo", it => 0.02 * it.peak < it.echo && it.echo < it.peak / 2)
  await keyDown(keys.g)
  await hear("G raises it by a fifth", it => it.pitch === 7)
  await keyUp(keys.g)
  await hear("it falls back when G is let go", it => it.pitch === 0)

  await pressOnVolume(keys.home)
  await hear("the volume slider silences it", it => it.peak < 1e-4)
  await pressOnVolume(keys.end)
  await hear("and brings it back", it => it.peak > 0.15)

  await scrollIn(6.5)
  await levelOneReaches("1.41 Hz")
  await hear("scrolling makes it a beat", struck(3))

  await scrollIn(1.5)
  await levelOneReaches("2.00 s")
  for (const note of [4, 9, -5, 0]) {
    await hear(`scrolling on makes it a tune, with the note ${note}`, it => it.pitch === note)
  }

  await keyUp(keys.space)
  await hear("it dies away when Space is let go", it => it.peak < 1e-4)
}

const hearHertz = (what, hertz) =>
  until(`${what}, at ${hertz} Hz`, `centsFrom(${hertz})`, it => it !== null && Math.abs(it) <= 1)

async function playInTune() {
  const flipSwitch = () => evaluate("document.querySelector('[role=switch]').click()")
  await load(site + ramp)
  await zoomToBuzz()
  await keyDown(keys.space)
  await hearHertz("the buzz starts out flat", 128)
  await flipSwitch()
  await hearHertz("In tune bends it to a C", 130.81)
  await keyDown(keys.g)
  await hearHertz("G plays a G", 196)
  await keyUp(keys.g)
  await scrollIn(0.5)
  await hearHertz("a zoom settles on an F sharp", 92.5)
  await flipSwitch()
  await hearHertz("it's unbent with the switch off", 90.51)
  await keyUp(keys.space)
}

async function playTheNotch() {
  await load(site + notch)
  await zoomToBuzz()
  await pressOnVolume(keys.end)
  await scrollIn(4.8)
  await levelOneReaches("4.59 Hz")
  await keyDown(keys.space)
  let loudMoments = 0
  await hear("the loudest drawing doesn't clip at full volume", it => {
    assert(it.peak < 0.95, `not ok: the loudest drawing reached ${it.peak}`)
    return it.peak > 0.5 && ++loudMoments === 10
  })
}

// Each way starts on a fresh page, since it has to wake the sound too.
async function holdTheMap() {
  const place = await middleOfMap()
  await load(site + ramp)
  await zoomToBuzz()
  await mouse("mousePressed", place)
  await hear("holding the map by mouse plays", it => it.peak > 0.1)
  await mouse("mouseReleased", place)
  await hear("it dies away when the button is let go", it => it.peak < 1e-4)

  await load(site + notch)
  await zoomToBuzz()
  await touch("touchStart", place)
  await touch("touchEnd")
  await touch("touchStart", place)
  await hear("holding the map by a second touch plays", it => it.peak > 0.1)
  await touch("touchEnd")
  await hear("it dies away when the finger lifts", it => it.peak < 1e-4)
}

// The keys reach the page after they were pressed, as they do when it's busy painting.
async function recordAndReplay() {
  await load(site + ramp)
  await zoomToBuzz()
  await sleep(1000)
  await clickByScript("Record")
  await readoutMatches(/^Waiting for a walk $/)
  const start = Date.now() / 1000
  const steps = [[keyDown, keys.space, 0], [keyDown, keys.g, 3], [keyUp, keys.space, 4], [keyUp, keys.g, 6]]
  for (const [send, key, at] of steps) {
    await sleep(Math.max(1000 * (start + at) + 300 - 40 * at - Date.now(), 0))
    await send({ ...key, timestamp: start + at })
  }
  await clickByScript("Finish")
  await readoutMatches(/^Your take 0:06\.0$/)
  await hear("the walk dies away", it => it.peak < 1e-4)

  await clickByScript("Replay")
  await hear("a replay plays Space's buzz", it => it.pitch === 0 && it.peak > 0.12)
  await hear("and then G's", it => it.pitch === 7)
  await readoutMatches(/^Your take 0:06\.0$/)
  await hear("and then dies away", it => it.peak < 1e-4)

  await clickByScript("Replay")
  await hear("it can be replayed again", it => it.pitch === 0)
  await pressOnVolume(keys.home)
  await hear("the volume slider silences a replay", it => it.peak < 1e-4)
  await readoutMatches(/^Your take 0:06\.0$/)
  await pressOnVolume(keys.end)
  await sleep(500)

  await clickByScript("Save sound")
  await until("saving makes no sound", `[listen().peak, !!${button("Save sound")}]`, ([peak, isDone]) => {
    assert(peak < 1e-4, `not ok: saving was heard at ${peak}`)
    return isDone
  })
}

try {
  await listenWith(analyser)
  await playTheRamp()
  await playInTune()
  await playTheNotch()
  await holdTheMap()
  await recordAndReplay()
} finally {
  await tab.close()
}

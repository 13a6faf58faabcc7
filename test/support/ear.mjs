// Lets a script hear the page. An ear is a function that runs in the page, before its own code. It
// returns another, which is given each AudioContext that the page makes, and listens to its `taps`.
import { beforeEachPage, tab } from "./page.mjs"

// `taps.speakers` gets all that's sent to the speakers, and `taps.synth` the same without the echo.
function tapAudio(attachEar) {
  window.AudioContext = class extends AudioContext {
    taps = {
      synth: new GainNode(this),
      speakers: new GainNode(this, { channelCount: 2, channelCountMode: "explicit" }),
    }

    constructor() {
      super()
      attachEar(this)
    }
  }

  const connect = AudioNode.prototype.connect
  AudioNode.prototype.connect = function (target, ...rest) {
    if (target instanceof AudioDestinationNode) {
      connect.call(this, this.context.taps.speakers)
      if (this instanceof AudioWorkletNode) connect.call(this, this.context.taps.synth)
    }
    return connect.call(this, target, ...rest)
  }
}

export const listenWith = (ear, option) => beforeEachPage(tapAudio, `(${ear})(${JSON.stringify(option)})`)

// This ear misses no sample. Every 10 ms, it adds the left channel's peak to `peaks`, and its
// loudness to `outline`.
function meter(tap) {
  const source = `registerProcessor("meter", class extends AudioWorkletProcessor {
    peak = 0
    energy = 0
    count = 0
    process([[samples = new Float32Array(128)]]) {
      for (const sample of samples) {
        this.peak = Math.max(this.peak, Math.abs(sample))
        this.energy += sample * sample
        if (++this.count < sampleRate / 100) continue
        this.port.postMessage([this.peak, Math.sqrt(this.energy)])
        this.peak = this.energy = this.count = 0
      }
      return true
    }
  })`
  const script = URL.createObjectURL(new Blob([source], { type: "text/javascript" }))
  window.peaks = []
  window.outline = []
  window.isSounding = () => peaks.at(-1) > 0.05

  // How long each note has lasted, in milliseconds, with some of its dying away.
  window.notes = () =>
    (peaks.map(it => it > 0.05 ? "x" : " ").join("").match(/x+( {1,5}x+)*/g) ?? []).map(it => 10 * it.length)

  return context => context.audioWorklet?.addModule(script).then(() => {
    const node = new AudioWorkletNode(context, "meter", { numberOfOutputs: 0 })
    node.port.onmessage = ({ data: [peak, loudness] }) => {
      peaks.push(peak)
      outline.push(loudness)
    }
    context.taps[tap].connect(node)
  }).catch(() => {})  // The page may have closed the context.
}

// The page's content policy would refuse the meter's script.
export async function listenWithMeter(tap) {
  await tab.send("Page.setBypassCSP", { enabled: true })
  await listenWith(meter, tap)
}

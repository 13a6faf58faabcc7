// Listens to the synthesizer from its first sample, without the echo, and misses none.
import { beforeEachPage, tab } from "./page.mjs"

// This runs in the page, before its own code. `peaks` gets the sound's peak in each 10 ms.
function addEar() {
  const ear = `registerProcessor("ear", class extends AudioWorkletProcessor {
    peak = 0
    count = 0
    process([[samples = new Float32Array(128)]]) {
      for (const sample of samples) {
        this.peak = Math.max(this.peak, Math.abs(sample))
        if (++this.count < sampleRate / 100) continue
        this.port.postMessage(this.peak)
        this.peak = this.count = 0
      }
      return true
    }
  })`
  const script = URL.createObjectURL(new Blob([ear], { type: "text/javascript" }))
  window.peaks = []
  window.AudioContext = class extends AudioContext {
    ear = new GainNode(this)
    constructor() {
      super()
      this.audioWorklet?.addModule(script).then(() => {
        const node = new AudioWorkletNode(this, "ear", { numberOfOutputs: 0 })
        node.port.onmessage = event => peaks.push(event.data)
        this.ear.connect(node)
      }).catch(() => {})  // The page may have closed the context.
    }
  }

  const connect = AudioNode.prototype.connect
  AudioNode.prototype.connect = function (target, ...rest) {
    if (this instanceof AudioWorkletNode && target instanceof AudioDestinationNode) {
      connect.call(this, this.context.ear)
    }
    return connect.call(this, target, ...rest)
  }

  window.isSounding = () => peaks.at(-1) > 0.05

  // How long each note has lasted, in milliseconds, with some of its dying away.
  window.notes = () =>
    (peaks.map(it => it > 0.05 ? "x" : " ").join("").match(/x+( {1,5}x+)*/g) ?? []).map(it => 10 * it.length)
}

export async function startListening() {
  await tab.send("Page.setBypassCSP", { enabled: true })
  await beforeEachPage(`(${addEar})()`)
}

// Runs in the page, and records whatever it connects to the speakers. It listens on the audio
// thread, so a busy machine can't make it miss a sample.
{
  const worklet = `registerProcessor("ear", class extends AudioWorkletProcessor {
    process([[left = new Float32Array(128), right = left]]) {
      this.port.postMessage([left, right])
      return true
    }
  })`

  const connect = AudioNode.prototype.connect
  let tap = null
  let ready = null
  let left = []
  let right = []

  async function startRecording(context) {
    const script = new Blob([worklet], { type: "text/javascript" })
    await context.audioWorklet.addModule(URL.createObjectURL(script))
    const recorder = new AudioWorkletNode(context, "ear", { numberOfOutputs: 0 })
    recorder.port.onmessage = ({ data }) => {
      left.push(...data[0])
      right.push(...data[1])
    }
    connect.call(tap, recorder)
  }

  AudioNode.prototype.connect = function (target, ...rest) {
    if (target instanceof AudioDestinationNode) {
      tap ??= new GainNode(this.context)
      ready ??= startRecording(this.context)
      connect.call(this, tap)
    }
    return connect.call(this, target, ...rest)
  }

  // Each sine wave's times by the audio's clock. Those that are sent in one go share a batch.
  const waves = new Map()
  let batch = 0
  const { start, stop } = OscillatorNode.prototype
  OscillatorNode.prototype.start = function (time) {
    waves.set(this, { start: time, stop: 1e9, batch })
    queueMicrotask(() => batch++)
    start.call(this, time)
  }
  OscillatorNode.prototype.stop = function (time) {
    waves.get(this).stop = time
    stop.call(this, time)
  }

  addEventListener("keydown", () => { [left, right] = [[], []] }, { capture: true })

  window.ear = {
    ready: () => ready ?? Promise.reject(new Error("Nothing is connected to the speakers.")),

    // Stops the sound, as a phone does for a call.
    interrupt: () => tap.context.suspend(),

    waves: () => [...waves.values()],

    // The sound of this many seconds, from the last key press on.
    async listen(seconds) {
      const rate = tap.context.sampleRate
      const size = seconds * rate
      const deadline = performance.now() + 30_000
      while (left.length < size) {
        if (performance.now() > deadline) throw new Error(`The sound is ${tap.context.state}.`)
        await new Promise(resolve => setTimeout(resolve, 50))
      }
      return { rate, left: left.slice(0, size), right: right.slice(0, size) }
    },
  }
}

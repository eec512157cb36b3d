// Runs in the tab before the page does, and records what the page plays and shows.
//
// The page gets a real audio graph and a real audio thread, but they render offline, and its clock
// moves only as they do. So a recording comes out the same however slow or busy the machine is.
//
// `changes` says what becomes of the device. Each takes effect `at` so many milliseconds after the
// first press, and sets any of the fields of `device` below.
function installStudio({ rate = 48_000, latencies = {}, changes = [], seconds }) {
  const samplesPerFrame = 512
  const frameMs = 1000 * samplesPerFrame / rate

  // The audio thread's script takes this long to load, as it would over a network.
  const loadingMs = 150

  // `latencies` has those of baseLatency and outputLatency that this browser reports, in seconds.
  const latencyMs = 1000 * Object.values(latencies).reduce((a, b) => a + b, 0)

  // The browser reports `reportedMs` as the delay if that's set, and otherwise the true one.
  // A stall stops the audio and not the page, and a freeze stops the page and not the audio.
  const device =
    { isStalled: false, isFrozen: false, delayMs: latencyMs, reportedMs: null, clockErrorMs: 0 }

  // When each frame's samples begin to be heard.
  const heardAt = []

  const frames = []
  const timers = new Map()
  const frameRequests = new Map()
  const unanswered = new Map()
  let now = 1000
  let lastId = 0
  let context, createdAt, rendering

  performance.now = () => now
  Object.defineProperty(Event.prototype, "timeStamp", { get: () => now })
  window.setTimeout = (run, ms = 0) => (timers.set(++lastId, { run, due: now + ms }), lastId)
  window.clearTimeout = id => timers.delete(id)
  window.requestAnimationFrame = run => (frameRequests.set(++lastId, run), lastId)
  window.cancelAnimationFrame = id => frameRequests.delete(id)

  const expectAnswers = (from, more) => unanswered.set(from, (unanswered.get(from) ?? 0) + more)

  window.AudioContext = class extends OfflineAudioContext {
    constructor() {
      super(2, seconds * rate, rate)
      context = this
      createdAt = now
      changeDevice()
      const worklet = this.audioWorklet
      const addModule = worklet.addModule.bind(worklet)
      worklet.addModule = async address => {
        expectAnswers(worklet, 1)
        await addModule(address).finally(() => expectAnswers(worklet, -1))
        await new Promise(resolve => setTimeout(resolve, loadingMs))
      }
    }

    get currentTime() { return super.currentTime + device.clockErrorMs / 1000 }

    async resume() {}
  }

  function changeDevice() {
    while (changes[0]?.at <= now - createdAt) Object.assign(device, changes.shift())
    for (const [name, seconds] of Object.entries(latencies)) {
      context[name] = seconds * (device.reportedMs ?? device.delayMs) / latencyMs
    }
  }

  // The audio thread answers each message, until its node is taken down.
  window.AudioWorkletNode = class extends AudioWorkletNode {
    constructor(...options) {
      super(...options)
      const post = this.port.postMessage.bind(this.port)
      this.port.postMessage = (...message) => (expectAnswers(this, 1), post(...message))
      this.port.addEventListener("message", () => expectAnswers(this, -1))
    }

    disconnect(...from) {
      super.disconnect(...from)
      unanswered.set(this, -Infinity)
    }
  }

  // Lets the page and the audio thread finish all that they can do without time passing.
  async function settle() {
    const deadline = Date.now() + 60_000
    do {
      if (Date.now() > deadline) throw new Error("the audio thread didn't answer")
      await scheduler.postTask(() => {}, { priority: "background" })
    } while ([...unanswered.values()].some(count => count > 0))
  }

  function render() {
    if (rendering) OfflineAudioContext.prototype.resume.call(context)
    else rendering = context.startRendering()
  }

  async function runFrame() {
    await settle()
    if (context && !device.isStalled) {
      heardAt.push(now + device.delayMs)

      // The browser rounds this time up to a whole block of samples.
      const paused = context.suspend((heardAt.length * samplesPerFrame - 1) / rate)
      render()
      await paused
    }

    now += frameMs
    if (context) changeDevice()
    if (!device.isFrozen) {
      for (const [id, { run, due }] of [...timers]) if (due <= now && timers.delete(id)) run()
      for (const [id, run] of [...frameRequests]) if (frameRequests.delete(id)) run(now)
    }

    await settle()
    frames.push({
      time: now,
      isSpinning: document.querySelector(".ripples") !== null,
      studyTick: document.querySelector("#moment")?.valueAsNumber,
    })
  }

  window.studio = {
    // Returns the time afterward.
    async wait(ms) {
      for (const until = now + ms; now < until;) await runFrame()
      return now
    },

    // `sound` has the samples that are heard from the time `start` on, in base 64, with the two ears
    // mixed. A stall leaves silence, and a delay that drops loses the sound that was on its way.
    async finish() {
      if (!context) return { frames, start: now, sound: "" }
      render()
      const buffer = await rendering
      const [left, right] = [0, 1].map(ear => buffer.getChannelData(ear))
      const place = time => Math.round((time - createdAt) * rate / 1000)
      const samples = new Float32Array(place(heardAt.at(-1)) + samplesPerFrame)
      for (const [frame, time] of heardAt.entries()) {
        const from = frame * samplesPerFrame
        for (let i = 0; i < samplesPerFrame; i++) {
          samples[place(time) + i] = left[from + i] + right[from + i]
        }
      }

      return { frames, start: createdAt, sound: new Uint8Array(samples.buffer).toBase64() }
    },
  }
}

// Records the built page in the studio, and finds the rattles and bells in what it played.
import assert from "node:assert/strict"
import { openInStudio, saveOf, tossed } from "./page.mjs"

// This is long, as a wireless headset's is, so that a page that ignored it would be heard late.
export const latencyMs = 120
const headset = { baseLatency: latencyMs / 3000, outputLatency: 2 * latencyMs / 3000 }

// A frame is 11 ms and a window is 5, and a coin's last slap takes up to 25 more to die down.
export const toleranceMs = 40

const windowMs = 5

// In the very middle, a ducat lasts 6.25 ms for each unit of spin. This one misses its bell, so no
// cymbal covers its ending.
const loneDucat = saveOf("first_spin", [tossed("ducat", 400)])

// Each step is a key to press, a number of milliseconds to wait, or a tick for a study's slider.
export async function record(steps, options = {}) {
  const { saved = loneDucat, isMuted = false } = options
  const { rate = 48_000, latencies = headset, changes } = options
  const seconds = 1 + Math.ceil(steps.filter(Number.isInteger).reduce((a, b) => a + b) / 1000)
  const tab =
    await openInStudio({ ...saved, is_muted: isMuted }, { rate, latencies, changes, seconds })
  const presses = []
  let now = await tab.evaluate("studio.wait(50)")
  for (const step of steps) {
    if (Number.isInteger(step)) {
      now = await tab.evaluate(`studio.wait(${step})`)
    } else if (step.tick !== undefined) {
      await tab.evaluate(`{
        const slider = document.querySelector("#moment")
        slider.value = ${step.tick}
        for (const type of ["input", "change"]) {
          slider.dispatchEvent(new Event(type, { bubbles: true }))
        }
      }`)
    } else {
      presses.push(now)
      await tab.press(step)
    }
  }

  const { frames, start, sound } = await tab.evaluate("studio.finish()")
  const samples = new Float32Array(new Uint8Array(Buffer.from(sound, "base64")).buffer)
  const verdicts =
    await tab.evaluate(`[...document.querySelectorAll(".miss-by")].map(it => it.textContent)`)
  await tab.close()
  const at = time => Math.max(Math.round((time - start) * rate / 1000), 0)
  const spells = runsOf(frames.filter(frame => frame.isSpinning), 20)
  return {
    presses,
    verdicts,
    samples,
    frames,
    levelOf: (hz, from) => levelOf(hz, samples, at(from), rate),
    get bells() { return bellsIn(samples, start, rate) },
    seen: spells.map(spell => [spell[0].time, spell.at(-1).time]),
    heard: rattlesIn(samples, start, rate),
    isSilent: (from, to) => samples.slice(at(from), at(to)).every(sample => sample === 0),
  }
}

// Splits things that have a time wherever there's a longer gap than this.
function runsOf(things, gapMs) {
  const runs = []
  for (const thing of things) {
    if (runs.length === 0 || thing.time - runs.at(-1).at(-1).time > gapMs) runs.push([])
    runs.at(-1).push(thing)
  }

  return runs
}

// Each rattle's start, and when it was last near its loudest. The band has no hiss, so taking the
// differences between samples six times over leaves just the coins and the taps that count in.
function rattlesIn(samples, start, rate) {
  let hiss = samples
  for (let pass = 0; pass < 6; pass++) {
    hiss = hiss.map((sample, at, all) => (sample - (all[at - 1] ?? 0)) / 2)
  }

  const width = rate * windowMs / 1000
  const windows = Array.from({ length: Math.floor(hiss.length / width) }, (_, i) => ({
    time: start + i * windowMs,
    level: Math.hypot(...hiss.slice(i * width, (i + 1) * width)) / Math.sqrt(width),
  }))

  // Even a coin that's on edge strikes more than five times a second.
  return runsOf(windows.filter(({ level }) => level > 0.005), 200).map(run => {
    const closing = run.slice(-300 / windowMs)
    const loudest = Math.max(...closing.map(({ level }) => level))
    return [run[0].time, closing.findLast(({ level }) => level > 0.7 * loudest).time]
  })
}

// How loud one frequency is, over the six windows from the sample `from`.
function levelOf(hz, samples, from, rate) {
  const turn = 2 * Math.PI * hz / rate
  const width = rate * 6 * windowMs / 1000
  let [x, y] = [0, 0]
  for (let i = 0; i < width; i++) {
    const sample = samples[Math.floor(from) + i] * Math.sin(Math.PI * i / width) ** 2
    x += sample * Math.cos(turn * i)
    y += sample * Math.sin(turn * i)
  }

  return 4 * Math.hypot(x, y) / width
}

// When First Spin's bell is struck. It's a C5, and no other note comes near its highest partial.
function bellsIn(samples, start, rate) {
  const width = rate * 6 * windowMs / 1000
  const loud = []
  for (let from = 0; from + width <= samples.length; from += width / 6) {
    const level = levelOf(523.25 * 5.4, samples, from, rate)
    if (level > 0.03) loud.push({ time: start + 1000 * (from + width / 2) / rate })
  }

  return runsOf(loud, 2 * windowMs).map(run => run[0].time)
}

export function assertInStep(heard, expected) {
  const message = `heard ${JSON.stringify(heard)}, but expected ${JSON.stringify(expected)}`
  assert.equal(heard.length, expected.length, message)
  const misses = heard.flat().map((time, i) => Math.abs(time - expected.flat()[i]))
  assert(misses.every(miss => miss <= toleranceMs), message)
}

export const stall = (from, to) => [{ at: from, isStalled: true }, { at: to, isStalled: false }]
export const freeze = (from, to) => [{ at: from, isFrozen: true }, { at: to, isFrozen: false }]

#!/usr/bin/env node
// Listens to the built page, and checks that its rattles start and stop with the coins on screen.
//
//     stet build --dev && SITE=site/tmp/site site/test/listen.mjs
import assert from "node:assert/strict"
import { readFile } from "node:fs/promises"
import { after, test } from "node:test"
import { openBrowser } from "./chromium.mjs"

// This is long, as a wireless headset's is, so that a page that ignored it would be heard late.
const latencyMs = 120
const headset = { baseLatency: latencyMs / 3000, outputLatency: 2 * latencyMs / 3000 }

// A frame is 11 ms and a window is 5, and a coin's last slap takes up to 25 more to die down.
const toleranceMs = 40

const windowMs = 5
const studio = await readFile(new URL("studio.js", import.meta.url), "utf8")
const browser = await openBrowser(process.env.SITE)
after(() => browser.close())

// In the very middle, a ducat lasts 6.25 ms for each unit of spin. This one misses its bell, so no
// cymbal covers its ending.
const loneDucat = { first_spin: [{ kind: "ducat", spin: 400, spot: { x: 0, y: 0 } }] }

// Each step is a key to press, a number of milliseconds to wait, or a tick to set a study's slider to.
async function record(steps, options = {}) {
  const { plans = loneDucat, rate = 48_000, latencies = headset, isMuted = false } = options
  const { changes = [] } = options
  const seconds = 1 + Math.ceil(steps.filter(Number.isInteger).reduce((a, b) => a + b) / 1000)
  const saved = { piece: Object.keys(plans)[0], plans, is_muted: isMuted }
  const settings = JSON.stringify({ rate, latencies, changes, seconds, saved })
  const tab = await browser.openTab(`${studio}\ninstallStudio(${settings})`)
  await tab.evaluate("studio.loaded()")
  const presses = []
  let now = await tab.evaluate("studio.wait(50)")
  for (const step of steps) {
    if (Number.isInteger(step)) {
      now = await tab.evaluate(`studio.wait(${step})`)
    } else if (step.tick !== undefined) {
      await tab.evaluate(`{
        const slider = document.querySelector("#moment")
        slider.value = ${step.tick}
        for (const type of ["input", "change"]) slider.dispatchEvent(new Event(type, { bubbles: true }))
      }`)
    } else {
      presses.push(now)
      await tab.press(step)
    }
  }

  const { frames, start, sound } = await tab.evaluate("studio.finish()")
  const samples = new Float32Array(new Uint8Array(Buffer.from(sound, "base64")).buffer)
  const verdicts =
    await tab.evaluate(`[...document.querySelectorAll(".miss-by")].map(it => it.textContent)`)
  await tab.close()
  const at = time => Math.max(Math.round((time - start) * rate / 1000), 0)
  const spells = runsOf(frames.filter(frame => frame.isSpinning), 20)
  return {
    presses,
    verdicts,
    samples,
    frames,
    levelOf: (hz, from) => levelOf(hz, samples, at(from), rate),
    get bells() { return bellsIn(samples, start, rate) },
    seen: spells.map(spell => [spell[0].time, spell.at(-1).time]),
    heard: rattlesIn(samples, start, rate),
    isSilent: (from, to) => samples.slice(at(from), at(to)).every(sample => sample === 0),
  }
}

// Splits things that have a time wherever there's a longer gap than this.
function runsOf(things, gapMs) {
  const runs = []
  for (const thing of things) {
    if (runs.length === 0 || thing.time - runs.at(-1).at(-1).time > gapMs) runs.push([])
    runs.at(-1).push(thing)
  }

  return runs
}

// Each rattle's start, and when it was last near its loudest. The band has no hiss, so taking the
// differences between samples six times over leaves just the coins and the taps that count in.
function rattlesIn(samples, start, rate) {
  let hiss = samples
  for (let pass = 0; pass < 6; pass++) {
    hiss = hiss.map((sample, at, all) => (sample - (all[at - 1] ?? 0)) / 2)
  }

  const width = rate * windowMs / 1000
  const windows = Array.from({ length: Math.floor(hiss.length / width) }, (_, i) => ({
    time: start + i * windowMs,
    level: Math.hypot(...hiss.slice(i * width, (i + 1) * width)) / Math.sqrt(width),
  }))

  // Even a coin that's on edge strikes more than five times a second.
  return runsOf(windows.filter(({ level }) => level > 0.005), 200).map(run => {
    const closing = run.slice(-300 / windowMs)
    const loudest = Math.max(...closing.map(({ level }) => level))
    return [run[0].time, closing.findLast(({ level }) => level > 0.7 * loudest).time]
  })
}

// How loud one frequency is, over the six windows from the sample `from`.
function levelOf(hz, samples, from, rate) {
  const turn = 2 * Math.PI * hz / rate
  const width = rate * 6 * windowMs / 1000
  let [x, y] = [0, 0]
  for (let i = 0; i < width; i++) {
    const sample = samples[Math.floor(from) + i] * Math.sin(Math.PI * i / width) ** 2
    x += sample * Math.cos(turn * i)
    y += sample * Math.sin(turn * i)
  }

  return 4 * Math.hypot(x, y) / width
}

// When First Spin's bell is struck. It's a C5, and no other note comes near its highest partial.
function bellsIn(samples, start, rate) {
  const width = rate * 6 * windowMs / 1000
  const loud = []
  for (let from = 0; from + width <= samples.length; from += width / 6) {
    const level = levelOf(523.25 * 5.4, samples, from, rate)
    if (level > 0.03) loud.push({ time: start + 1000 * (from + width / 2) / rate })
  }

  return runsOf(loud, 2 * windowMs).map(run => run[0].time)
}

function assertInStep(heard, expected) {
  const message = `heard ${JSON.stringify(heard)}, but expected ${JSON.stringify(expected)}`
  assert.equal(heard.length, expected.length, message)
  const misses = heard.flat().map((time, i) => Math.abs(time - expected.flat()[i]))
  assert(misses.every(miss => miss <= toleranceMs), message)
}

for (const rate of [44_100, 48_000]) {
  test(`at ${rate} Hz, each coin is heard for as long as it's seen to spin`, async () => {
    const crowded_floor = [
      { kind: "heller", spin: 300, spot: { x: -80, y: 0 } },
      { kind: "ducat", spin: 400, spot: { x: 80, y: 0 }, landing: 450 },
    ]
    const { seen, heard } = await record([" ", 6500], { plans: { crowded_floor }, rate })
    assert.equal(seen.length, 2)
    assertInStep(heard, seen)
  })
}

test("by hand, a coin is heard once it's let go, and ends when it's seen to", async () => {
  // The first beat comes 2.85 s after H, and the coin would slip 0.75 s after that.
  const { presses, seen, heard } = await record(["h", 3000, " ", 3500])
  const taps = [600, 1350, 2100].map(ms => [presses[0] + ms, presses[0] + ms + 10])
  assertInStep(seen, [[presses[1], presses[1] + 2500]])
  assertInStep(heard, [...taps, [presses[1] + latencyMs, seen[0][1]]])
})

test("Mute silences a take, and it comes back in step", async () => {
  const { presses, seen, heard, isSilent } = await record([" ", 1200, "m", 800, "m", 1700])
  assert(isSilent(presses[1] + latencyMs + 1, presses[2] + latencyMs))
  assert.equal(heard.length, 2)
  assertInStep([heard[0][0], heard[1][1]], seen[0])
})

test("a take that began muted can be heard from partway through", async () => {
  const { presses, seen, heard } = await record([" ", 2000, "m", 1700], { isMuted: true })
  assert.equal(heard.length, 1)
  assert(heard[0][0] > presses[1] + latencyMs)
  assertInStep([heard[0][1]], [seen[0][1]])
})

test("Stop cuts a rattle off for good, and leaves the band's last notes to ring", async () => {
  const { presses, heard, isSilent } = await record([" ", 2900, "Escape", 2000])
  assert.equal(heard.length, 1)
  assert(!isSilent(presses[1] + 1000, presses[1] + 1100))

  // Its last strike comes a little before the press can reach the ear.
  const earlyMs = presses[1] + latencyMs - heard[0][1]
  assert(0 <= earlyMs && earlyMs < 100, `it ended ${earlyMs} ms early`)
})

test("a take that begins again is heard once, from the top", async () => {
  const { presses, seen, heard } = await record([" ", 1500, " ", 3700])
  assert.equal(seen.length, 2)
  assertInStep(heard.filter(([, end]) => end > presses[1] + latencyMs), [seen[1]])
})

for (const latencies of [{ baseLatency: 0.08 }, { outputLatency: 0.08 }, {}]) {
  test(`a coin is heard in step if the browser reports only ${JSON.stringify(latencies)}`, async () => {
    const { seen, heard } = await record([" ", 3700], { latencies })
    assert.equal(seen.length, 1)
    assertInStep(heard, seen)
  })
}

const stall = (from, to) => [{ at: from, isStalled: true }, { at: to, isStalled: false }]

test("after a stall, the rattle ends as the coin falls", async () => {
  const { presses, verdicts, seen, heard } =
    await record([" ", 4200], { changes: stall(1000, 1500) })
  assert.deepEqual(verdicts, ["2.00 s early"])
  assertInStep(seen, [[presses[0] + 600, presses[0] + 3100]])
  assertInStep([heard.at(-1)[1]], [presses[0] + 3100])
})

test("after a stall that outlasts the coin, its rattle stops and the bell is on time", async () => {
  const { presses, heard, bells } = await record([" ", 6200], { changes: stall(2800, 3300) })
  assertInStep(bells, [presses[0] + 5100])
  assert(heard.at(-1)[1] < presses[0] + 3800)
})

test("by hand, a delay that's reported late doesn't put the count-in or the coin out", async () => {
  const changes = [{ at: 0, delayMs: 200, reportedMs: 0 }, { at: 300, reportedMs: 200 }]
  const { presses, heard } = await record(["h", 2850, " ", 3200], { changes })
  const [second, third, rattle] = heard.slice(-3)
  assertInStep([second[0], third[0], rattle[1]], [1350, 2100, 5350].map(ms => presses[0] + ms))
})

test("when the delay drops, the rattle goes on without a gap, and ends on time", async () => {
  const changes = [{ at: 0, delayMs: 200 }, { at: 1500, delayMs: 0 }]
  const { presses, heard, bells } = await record([" ", 5600], { changes })
  assertInStep(heard, [[presses[0] + 600, presses[0] + 3100]])
  assertInStep(bells, [presses[0] + 5100])
})

test("a device whose clock and reported delay jitter is heard just as a steady one is", async () => {
  const changes = Array.from({ length: 300 }, (_, i) => {
    const errorMs = 20 * Math.sin(i * i)
    return { at: 300 + 10 * i, clockErrorMs: errorMs, reportedMs: latencyMs + errorMs }
  })
  const steady = await record([" ", 3400])
  const { samples } = await record([" ", 3400], { changes })
  assert.equal(samples.findIndex((sample, at) => sample !== steady.samples[at]), -1)
})

// Each trouble puts the sound 60 ms or more out of step, and is over at the time `end`.
const troubles = {
  "a stall": (end, pick) => stall(end - pick(70, 1200), end),
  "a stutter": (end, pick) => [900, 600, 300, 0].flatMap(ago =>
    stall(end - ago - pick(70, 280), end - ago)),
  "a longer delay": (end, pick) =>
    [{ at: end - 700, delayMs: 0 }, { at: end, delayMs: pick(60, 300) }],
  "a shorter delay": (end, pick) =>
    [{ at: end - 700, delayMs: pick(180, 300) }, { at: end, delayMs: pick(0, 120) }],
  "a false report": (end, pick) =>
    [{ at: end - pick(200, 900), reportedMs: pick(360, 400) }, { at: end, reportedMs: null }],
}

// These are the same on every run.
let seed = 1
const pick = (least, most) => least + (seed = seed * 48_271 % 2_147_483_647) % (most - least + 1)

const names = Object.keys(troubles)
for (let round = 0; round < 2 * names.length; round++) {
  const [first, second] = [round, pick(0, 99)].map(i => names[i % names.length])
  const changes = [...troubles[first](2600, pick), ...troubles[second](4600, pick)]
  test(`half a second after ${first}, and after ${second}, the sound is in step`, async t => {
    t.diagnostic(JSON.stringify(changes))
    const { presses, seen, heard, bells } = await record([" ", 5800], { changes })
    assertInStep(seen, [[presses[0] + 600, presses[0] + 3100]])
    assertInStep([heard.at(-1)[1], ...bells], [presses[0] + 3100, presses[0] + 5100])
  })
}

test("six coins get the same verdicts, and fall silent on time, whatever the device does", async () => {
  const grand_waltz = ["heller", "kreuzer", "ducat", "groschen", "florin", "thaler"]
    .map((kind, i) => ({ kind, spin: 1000, spot: { x: 38 * i - 95, y: i % 2 ? 30 : -30 } }))
  const changes = [1500, 3000, 4500].flatMap((end, i) => troubles[names[i]](end, pick))
  const steady = await record([" ", 13_000], { plans: { grand_waltz } })
  const troubled = await record([" ", 13_000], { plans: { grand_waltz }, changes })
  assert.equal(steady.verdicts.length, 6)
  assert.deepEqual(troubled.verdicts, steady.verdicts)
  assertInStep([troubled.heard.at(-1)[1]], [steady.heard.at(-1)[1]])
})

const slowDevice = { baseLatency: 0.05, outputLatency: 0.15 }
const since = (time, runs) => runs.filter(run => [run].flat()[0] > time)

// When the picture of a study began to move, after a press on Play.
function startOf(frames, press) {
  const [held, ...rest] = frames.filter(({ time }) => time > press)
  const moved = rest.find(({ studyTick }) => studyTick > held.studyTick)
  assert(moved.time - press <= 600, `it started after ${moved.time - press} ms`)
  return moved.time - 5 * (moved.studyTick - held.studyTick)
}

test("a study is heard from its moment on, the same each time, and is silent while paused", async () => {
  const play = (tick, ms) => [{ tick }, 100, " ", ms]
  const { presses, frames, heard, bells, levelOf, isSilent } = await record(
    [" ", 8000, "s", 500, ...play(300, 6500), ...play(600, 1500), ...play(300, 6500)],
    { latencies: slowDevice },
  )
  const [first, late, again] = presses.slice(2).map(press => startOf(frames, press))

  // The ducat rings at 2,571 Hz.
  const loudest = from => Math.max(...[-20, 0, 20, 40, 60, 80].map(ms => levelOf(2571, from + ms)))
  const thump = loudest(presses[0] + 600)

  // Its next strike is up to 0.1 s after the moment, and the bell is 3 s after.
  const rattles = since(presses[2], heard)
  assert.equal(rattles.length, 2)
  for (const [i, start] of [first, again].entries()) {
    assert(start - 20 < rattles[i][0] && rattles[i][0] < start + 100)
    assertInStep([rattles[i][1]], [start + 1000])
    assert(loudest(start) < 0.7 * thump, `${loudest(start)} is near a thump, of ${thump}`)
    assert(isSilent(start + 5250 + toleranceMs, start + 6000))
  }

  assertInStep(since(presses[2], bells), [first + 3000, again + 3000])
  assert.equal(frames.at(-1).studyTick, 1350)
  assert(!isSilent(late, late + 100))

  // Sound that's on its way can't be called back.
  assert(isSilent(presses[1] + 220, first - 20))
  assert(isSilent(presses[4] + 120, again - 20))
})

const cutting_in = [
  { kind: "florin", spin: 320, spot: { x: -58, y: 0 }, turning: "counter" },
  { kind: "thaler", spin: 755, spot: { x: 23, y: 47 } },
]

for (const latencies of [{}, slowDevice, { outputLatency: 0.3 }]) {
  test(`Play from a knock begins with its clink, on a device of ${JSON.stringify(latencies)}`, async () => {
    const { presses, frames, levelOf, isSilent } = await record(
      [" ", 3000, "s", 500, { tick: 417 }, 100, " ", 1000, { tick: 418 }, 500, " ", 1000],
      { plans: { cutting_in }, latencies },
    )
    const [onKnock, justAfter] = presses.slice(2).map(press => startOf(frames, press))
    assert(isSilent(presses[2], onKnock - 20))

    // The thaler rings at 1,714 Hz, and its rattle has no strike just then.
    const [clink, rest] = [onKnock, justAfter].map(start => levelOf(1714, start - 10))
    assert(clink > 0.05 && rest < clink / 4, `the levels were ${clink} and ${rest}`)
  })
}

test("a study of a stopped take is heard up to the stop, and not past it", async () => {
  // The coin would fall 0.1 s after the stop, which is within the device's delay.
  const { presses, frames, heard, isSilent } =
    await record([" ", 3000, "s", 500, " ", 4000], { latencies: slowDevice })
  const start = startOf(frames, presses[2])
  const stop = start + 5 * frames.at(-1).studyTick
  assertInStep(since(presses[2], heard), [[start, stop]])
  assert(isSilent(stop + toleranceMs, stop + 1000))
})

test("Space silences a study, which is heard in step after a stall or Mute", async () => {
  const { presses, frames, heard, bells, isSilent } = await record(
    [" ", 3300, "s", { tick: 0 }, 200, " ", 1000, "m", 400, "m", 4000, " ", 1000],
    { changes: stall(5400, 5700) },
  )
  const start = startOf(frames, presses[2])
  assert(isSilent(presses[3] + latencyMs + 1, presses[4] + latencyMs))
  assertInStep([heard.at(-1)[1], ...bells], [start + 2500, start + 4500])
  assert(!isSilent(presses[5], presses[5] + latencyMs))
  assert(isSilent(presses[5] + latencyMs + 1, presses[5] + 1000))
})

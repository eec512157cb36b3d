#!/usr/bin/env node
// Listens to the built page, and checks that its rattles start and stop with the coins on screen.
//
//     stet build --dev && SITE=site/tmp/site site/test/listen.mjs
import assert from "node:assert/strict"
import { test } from "node:test"
import { saveOf, tossed } from "./page.mjs"
import { assertInStep, latencyMs, record, stall } from "./recorder.mjs"

for (const rate of [44_100, 48_000]) {
  test(`at ${rate} Hz, each coin is heard for as long as it's seen to spin`, async () => {
    const saved = saveOf("crowded_floor", [
      tossed("heller", 300, -80),
      tossed("ducat", 400, 80, 0, { landing: 450 }),
    ])
    const { seen, heard } = await record([" ", 6500], { saved, rate })
    assert.equal(seen.length, 2)
    assertInStep(heard, seen)
  })
}

test("by hand, a coin is heard once it's let go, and ends when it's seen to", async () => {
  // The first beat comes 2.85 s after H, and the coin would slip 0.75 s after that.
  const { presses, seen, heard } = await record(["h", 3000, " ", 3500])
  const taps = [600, 1350, 2100].map(ms => [presses[0] + ms, presses[0] + ms + 10])
  assertInStep(seen, [[presses[1], presses[1] + 2500]])
  assertInStep(heard, [...taps, [presses[1] + latencyMs, seen[0][1]]])
})

test("Mute silences a take, and it comes back in step", async () => {
  const { presses, seen, heard, isSilent } = await record([" ", 1200, "m", 800, "m", 1700])
  assert(isSilent(presses[1] + latencyMs + 1, presses[2] + latencyMs))
  assert.equal(heard.length, 2)
  assertInStep([heard[0][0], heard[1][1]], seen[0])
})

test("a take that began muted can be heard from partway through", async () => {
  const { presses, seen, heard } = await record([" ", 2000, "m", 1700], { isMuted: true })
  assert.equal(heard.length, 1)
  assert(heard[0][0] > presses[1] + latencyMs)
  assertInStep([heard[0][1]], [seen[0][1]])
})

test("Stop cuts a rattle off for good, and leaves the band's last notes to ring", async () => {
  const { presses, heard, isSilent } = await record([" ", 2900, "Escape", 2000])
  assert.equal(heard.length, 1)
  assert(!isSilent(presses[1] + 1000, presses[1] + 1100))

  // Its last strike comes a little before the press can reach the ear.
  const earlyMs = presses[1] + latencyMs - heard[0][1]
  assert(0 <= earlyMs && earlyMs < 100, `it ended ${earlyMs} ms early`)
})

test("a take that begins again is heard once, from the top", async () => {
  const { presses, seen, heard } = await record([" ", 1500, " ", 3700])
  assert.equal(seen.length, 2)
  assertInStep(heard.filter(([, end]) => end > presses[1] + latencyMs), [seen[1]])
})

for (const latencies of [{ baseLatency: 0.08 }, { outputLatency: 0.08 }, {}]) {
  test(`a coin is heard in step if the browser reports only ${JSON.stringify(latencies)}`, async () => {
    const { seen, heard } = await record([" ", 3700], { latencies })
    assert.equal(seen.length, 1)
    assertInStep(heard, seen)
  })
}

test("after a stall, the rattle ends as the coin falls", async () => {
  const { presses, verdicts, seen, heard } =
    await record([" ", 4200], { changes: stall(1000, 1500) })
  assert.deepEqual(verdicts, ["2.00 s early"])
  assertInStep(seen, [[presses[0] + 600, presses[0] + 3100]])
  assertInStep([heard.at(-1)[1]], [presses[0] + 3100])
})

test("after a stall that outlasts the coin, its rattle stops and the bell is on time", async () => {
  const { presses, heard, bells } = await record([" ", 6200], { changes: stall(2800, 3300) })
  assertInStep(bells, [presses[0] + 5100])
  assert(heard.at(-1)[1] < presses[0] + 3800)
})

test("by hand, a delay that's reported late doesn't put the count-in or the coin out", async () => {
  const changes = [{ at: 0, delayMs: 200, reportedMs: 0 }, { at: 300, reportedMs: 200 }]
  const { presses, heard } = await record(["h", 2850, " ", 3200], { changes })
  const [second, third, rattle] = heard.slice(-3)
  assertInStep([second[0], third[0], rattle[1]], [1350, 2100, 5350].map(ms => presses[0] + ms))
})

test("when the delay drops, the rattle goes on without a gap, and ends on time", async () => {
  const changes = [{ at: 0, delayMs: 200 }, { at: 1500, delayMs: 0 }]
  const { presses, heard, bells } = await record([" ", 5600], { changes })
  assertInStep(heard, [[presses[0] + 600, presses[0] + 3100]])
  assertInStep(bells, [presses[0] + 5100])
})

test("a device whose clock and reported delay jitter is heard just as a steady one is", async () => {
  const changes = Array.from({ length: 300 }, (_, i) => {
    const errorMs = 20 * Math.sin(i * i)
    return { at: 300 + 10 * i, clockErrorMs: errorMs, reportedMs: latencyMs + errorMs }
  })
  const steady = await record([" ", 3400])
  const { samples } = await record([" ", 3400], { changes })
  assert.equal(samples.findIndex((sample, at) => sample !== steady.samples[at]), -1)
})

// Each trouble puts the sound 60 ms or more out of step, and is over at the time `end`.
const troubles = {
  "a stall": (end, pick) => stall(end - pick(70, 1200), end),
  "a stutter": (end, pick) => [900, 600, 300, 0].flatMap(ago =>
    stall(end - ago - pick(70, 280), end - ago)),
  "a longer delay": (end, pick) =>
    [{ at: end - 700, delayMs: 0 }, { at: end, delayMs: pick(60, 300) }],
  "a shorter delay": (end, pick) =>
    [{ at: end - 700, delayMs: pick(180, 300) }, { at: end, delayMs: pick(0, 120) }],
  "a false report": (end, pick) =>
    [{ at: end - pick(200, 900), reportedMs: pick(360, 400) }, { at: end, reportedMs: null }],
}

// These are the same on every run.
let seed = 1
const pick = (least, most) => least + (seed = seed * 48_271 % 2_147_483_647) % (most - least + 1)

const names = Object.keys(troubles)
for (let round = 0; round < 2 * names.length; round++) {
  const [first, second] = [round, pick(0, 99)].map(i => names[i % names.length])
  const changes = [...troubles[first](2600, pick), ...troubles[second](4600, pick)]
  test(`half a second after ${first}, and after ${second}, the sound is in step`, async t => {
    t.diagnostic(JSON.stringify(changes))
    const { presses, seen, heard, bells } = await record([" ", 5800], { changes })
    assertInStep(seen, [[presses[0] + 600, presses[0] + 3100]])
    assertInStep([heard.at(-1)[1], ...bells], [presses[0] + 3100, presses[0] + 5100])
  })
}

test("six coins get the same verdicts, and fall silent on time, whatever the device does", async () => {
  const saved = saveOf("grand_waltz", ["heller", "kreuzer", "ducat", "groschen", "florin", "thaler"]
    .map((kind, i) => tossed(kind, 1000, 38 * i - 95, i % 2 ? 30 : -30)))
  const changes = [1500, 3000, 4500].flatMap((end, i) => troubles[names[i]](end, pick))
  const steady = await record([" ", 13_000], { saved })
  const troubled = await record([" ", 13_000], { saved, changes })
  assert.equal(steady.verdicts.length, 6)
  assert.deepEqual(troubled.verdicts, steady.verdicts)
  assertInStep([troubled.heard.at(-1)[1]], [steady.heard.at(-1)[1]])
})

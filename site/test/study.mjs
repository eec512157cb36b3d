#!/usr/bin/env node
// Listens to a study in the built page, as it plays and while it's paused.
//
//     stet build --dev && SITE=site/tmp/site site/test/study.mjs
import assert from "node:assert/strict"
import { test } from "node:test"
import { cuttingIn, saveOf, tossed } from "./page.mjs"
import { assertInStep, freeze, latencyMs, record, stall, toleranceMs } from "./recorder.mjs"

const slowDevice = { baseLatency: 0.05, outputLatency: 0.15 }
const since = (time, runs) => runs.filter(run => [run].flat()[0] > time)

// When the picture of a study began to move, after a press on Play.
function startOf(frames, press) {
  const [held, ...rest] = frames.filter(({ time }) => time > press)
  const moved = rest.find(({ studyTick }) => studyTick > held.studyTick)
  assert(moved.time - press <= 600, `it started after ${moved.time - press} ms`)
  return moved.time - 5 * (moved.studyTick - held.studyTick)
}

test("a study is heard from its moment on, each time, and is silent while paused", async () => {
  const play = (tick, ms) => [{ tick }, 100, " ", ms]
  const { presses, frames, heard, bells, levelOf, isSilent } = await record(
    [" ", 8000, "s", 500, ...play(300, 6500), ...play(600, 1500), ...play(300, 6500)],
    { latencies: slowDevice },
  )
  const [first, late, again] = presses.slice(2).map(press => startOf(frames, press))

  // The ducat rings at 2,571 Hz.
  const loudest = from => Math.max(...[-20, 0, 20, 40, 60, 80].map(ms => levelOf(2571, from + ms)))
  const thump = loudest(presses[0] + 600)

  // Its next strike is up to 0.1 s after the moment, and the bell is 3 s after.
  const rattles = since(presses[2], heard)
  assert.equal(rattles.length, 2)
  for (const [i, start] of [first, again].entries()) {
    assert(start - 20 < rattles[i][0] && rattles[i][0] < start + 100)
    assertInStep([rattles[i][1]], [start + 1000])
    assert(loudest(start) < 0.7 * thump, `${loudest(start)} is near a thump, of ${thump}`)
    assert(isSilent(start + 5250 + toleranceMs, start + 6000))
  }

  assertInStep(since(presses[2], bells), [first + 3000, again + 3000])
  assert.equal(frames.at(-1).studyTick, 1350)
  assert(!isSilent(late, late + 100))

  // Sound that's on its way can't be called back.
  assert(isSilent(presses[1] + 220, first - 20))
  assert(isSilent(presses[4] + 120, again - 20))
})

for (const latencies of [{}, slowDevice, { outputLatency: 0.3 }]) {
  test(`Play from a knock begins with its clink, given ${JSON.stringify(latencies)}`, async () => {
    const { presses, frames, levelOf, isSilent } = await record(
      [" ", 3000, "s", 500, { tick: 417 }, 100, " ", 1000, { tick: 418 }, 500, " ", 1000],
      { saved: cuttingIn, latencies },
    )
    const [onKnock, justAfter] = presses.slice(2).map(press => startOf(frames, press))
    assert(isSilent(presses[2], onKnock - 20))

    // The thaler rings at 1,714 Hz, and its rattle has no strike just then.
    const [clink, rest] = [onKnock, justAfter].map(start => levelOf(1714, start - 10))
    assert(clink > 0.05 && rest < clink / 4, `the levels were ${clink} and ${rest}`)
  })
}

test("a study of a stopped take is heard up to the stop, and not past it", async () => {
  // The coin would fall 0.1 s after the stop, which is within the device's delay.
  const { presses, frames, heard, isSilent } =
    await record([" ", 3000, "s", 500, " ", 4000], { latencies: slowDevice })
  const start = startOf(frames, presses[2])
  const stop = start + 5 * frames.at(-1).studyTick
  assertInStep(since(presses[2], heard), [[start, stop]])
  assert(isSilent(stop + toleranceMs, stop + 1000))
})

test("a rattle isn't heard past a study's stop, even if the page is frozen then", async () => {
  // The coin would fall 1 s after the stop, which Play reaches about 7.16 s after the first press.
  const { presses, frames, heard } = await record(
    [" ", 4600, "s", { tick: 500 }, 500, " ", 3500],
    { saved: saveOf("first_spin", [tossed("ducat", 800)]), changes: freeze(6960, 7560) },
  )
  const stopTick = frames.at(-1).studyTick
  const stop = startOf(frames, presses[2]) + 5 * (stopTick - 500)
  const thawed = frames.findLast(({ studyTick }) => studyTick < stopTick).time
  assertInStep([stop, thawed], [presses[0] + 7160, presses[0] + 7560])
  assertInStep(since(presses[2], heard).map(([, end]) => end), [stop])
})

test("Space silences a study, which is heard in step after a stall or Mute", async () => {
  const { presses, frames, heard, bells, isSilent } = await record(
    [" ", 3300, "s", { tick: 0 }, 200, " ", 1000, "m", 400, "m", 4000, " ", 1000],
    { changes: stall(5400, 5700) },
  )
  const start = startOf(frames, presses[2])
  assert(isSilent(presses[3] + latencyMs + 1, presses[4] + latencyMs))
  assertInStep([heard.at(-1)[1], ...bells], [start + 2500, start + 4500])
  assert(!isSilent(presses[5], presses[5] + latencyMs))
  assert(isSilent(presses[5] + latencyMs + 1, presses[5] + 1000))
})

test("a coin that lands on one that's moving away is heard to clink", async () => {
  const saved = saveOf("cutting_in", [
    tossed("florin", 505, -24, 2, { turning: "counter", landing: 300 }),
    tossed("thaler", 750, -20, 6, { landing: 150 }),
  ])
  const { presses, frames, levelOf } = await record(
    [" ", 3000, "s", 500, { tick: 301 }, 100, " ", 1000, { tick: 302 }, 500, " ", 1000],
    { saved },
  )
  const [clink, rest] = presses.slice(2).map(press => levelOf(1714, startOf(frames, press) - 10))
  assert(clink > 0.02 && rest < clink / 4, `the levels were ${clink} and ${rest}`)
})

#!/usr/bin/env node
// Keeps the built page's sound from starting, and checks that the page says so and tries again.
// This uses the browser's real clock and real audio, since the studio's never fails.
//
//     stet build --dev && SITE=site/tmp/site site/test/silence.mjs
import assert from "node:assert/strict"
import { beforeEach, test } from "node:test"
import { setTimeout as sleep } from "node:timers/promises"
import { plainHost } from "./chromium.mjs"
import { network, openPage, saveOf, tossed } from "./page.mjs"

beforeEach(() => { network.state = "up" })

// Runs in the tab before the page does. It sets `wasHeard` once any sound reaches the speakers.
function listen() {
  window.wasHeard = false
  const connect = AudioNode.prototype.connect
  AudioNode.prototype.connect = function (...to) {
    const ear = new AnalyserNode(this.context, { fftSize: 32_768 })
    const samples = new Float32Array(ear.fftSize)
    connect.call(this, ear)
    setInterval(() => {
      ear.getFloatTimeDomainData(samples)
      if (samples.some(sample => Math.abs(sample) > 0.01)) window.wasHeard = true
    }, 50)
    return connect.apply(this, to)
  }
}

// So does this. While `trouble` names one of these, the browser's audio has it.
function breakable() {
  const Working = AudioContext
  const Broken = class extends Working {
    constructor() {
      if (window.trouble === "throws") throw new DOMException("", "NotSupportedError")
      super()
    }

    resume() {
      if (window.trouble === "refuses") return Promise.reject(new DOMException("", "AbortError"))
      return window.trouble === "never answers" ? new Promise(() => {}) : super.resume()
    }
  }

  window.setTrouble = trouble => {
    window.trouble = trouble
    window.AudioContext = Broken
    if (trouble === "is missing") delete window.AudioContext
  }
}

const prelude = `(${listen})(); (${breakable})()`
const overPlainHttp = { prelude, host: plainHost }

// This coin earns 0 points, 2.5 s after it lands.
const loneDucat = saveOf("first_spin", [tossed("ducat", 400)])

const shows = text => `document.body.innerText.includes(${JSON.stringify(text)})`
const says = shows("The sound couldn't start.")

// A key that the DevTools protocol presses doesn't let a page make sound, but a click does.
const release = tab => tab.click(".podium .primary")
const mute = tab => tab.click("[aria-label=Mute]")

test("a take with no connection says so and scores, and the next one is heard", async () => {
  const tab = await openPage(loneDucat, { prelude })
  network.state = "down"
  await release(tab)
  await tab.waitFor(says)
  network.state = "up"
  await tab.waitFor(`${shows("0 points")} && !${shows("Stop")}`)
  assert(await tab.evaluate(`${says} && !wasHeard`))
  await release(tab)
  await tab.waitFor("wasHeard")
  assert(!await tab.evaluate(says))
  await tab.close()
})

test("over plain http, Release brings the message, and Mute clears it", async () => {
  const tab = await openPage(loneDucat, overPlainHttp)
  assert(await tab.evaluate(`!isSecureContext && !${says}`))
  await release(tab)
  await tab.waitFor(says)
  await mute(tab)
  await tab.waitFor(`!${says}`)
  await tab.close()
})

test("a message that Mute cleared is back with the sound, with no new take", async () => {
  const tab = await openPage(loneDucat, overPlainHttp)
  await release(tab)
  await tab.waitFor(`${shows("0 points")} && !${shows("Stop")}`)
  assert(await tab.evaluate(says))
  await mute(tab)
  await tab.waitFor(`!${says}`)
  await mute(tab)
  assert(await tab.evaluate(`${says} && !${shows("Stop")}`))
  await tab.close()
})

// Runs in the tab. `changes` has when the message came and went, in milliseconds after a click.
function timeTheMessage() {
  let clickedAt
  window.changes = []
  addEventListener("click", () => { clickedAt = performance.now() }, { capture: true })
  new MutationObserver(() => changes.push(performance.now() - clickedAt))
    .observe(document.querySelector(".troubles"), { childList: true })
}

test("with a slow server, the message comes at 2 s, and goes as that take is heard", async () => {
  const tab = await openPage(saveOf("first_spin", [tossed("florin", 1000, 105)]), { prelude })
  await tab.evaluate(`(${timeTheMessage})()`)
  network.state = "slow"
  await release(tab)
  await tab.waitFor("wasHeard")
  assert(await tab.evaluate(`!${says} && ${shows("Stop")}`))
  const changes = await tab.evaluate("changes")
  assert.equal(changes.length, 2)
  const [came, went] = changes
  assert(2000 <= came && came < 3000 && 3000 <= went && went < 5000, `it showed from ${changes}`)
  await tab.close()
})

test("beginning a take again while the sound is stuck doesn't put the message off", async () => {
  const tab = await openPage(loneDucat, { prelude })
  await tab.evaluate(`(${timeTheMessage})()`)
  network.state = "stuck"
  await release(tab)
  await sleep(1500)
  await tab.press(" ")
  await tab.waitFor(says)
  const [came] = await tab.evaluate("changes")
  assert(2000 <= came && came < 3500, `it came after ${came} ms`)
  await tab.close()
})

test("a muted page never has the message", async () => {
  const tab = await openPage({ ...loneDucat, is_muted: true }, overPlainHttp)
  await release(tab)
  await tab.waitFor(`${says} || ${shows("0 points")}`)
  assert(!await tab.evaluate(says))
  await tab.close()
})

const windows = [[320, 568], [390, 664], [664, 390], [1024, 768], [1366, 768]]

// The boxes of all that a selector matches, in each of those.
async function boxesOf(tab, selector) {
  const found = []
  for (const [width, height] of windows) {
    await tab.command("Emulation.setDeviceMetricsOverride",
      { width, height, deviceScaleFactor: 1, mobile: true })
    found.push(await tab.boxesOf(selector))
  }

  return found
}

for (const saved of [loneDucat, "unreadable"]) {
  const where = saved.plans ? "by itself" : "beside the one about the save"
  test(`${where}, the message is in sight, and moves and covers no coin or control`, async () => {
    const tab = await openPage(saved, overPlainHttp)
    const controls = ".head, button, input, .ring, .staff"
    const before = await boxesOf(tab, controls)
    await tab.press(" ")
    await tab.waitFor(says)
    await tab.press("Escape")
    assert.deepEqual(await boxesOf(tab, controls), before)
    const [drums, buttons] = [await boxesOf(tab, ".head"), await boxesOf(tab, "button, input")]
    for (const [i, messages] of (await boxesOf(tab, ".spotlight [role=alert]")).entries()) {
      assert.equal(messages.length, saved.plans ? 1 : 2)
      for (const { left, top, right, bottom } of messages) {
        assert(left >= 0 && right <= windows[i][0] && bottom <= windows[i][1])

        // A coin's ring reaches no lower than 458 of the picture's 590 units.
        assert(top > drums[i][0].top + drums[i][0].height * 458 / 590)
        assert(buttons[i].every(
          it => it.left >= right || it.right <= left || it.top >= bottom || it.bottom <= top))
      }
    }

    await tab.close()
  })
}

const troubles = [
  ["connection", "down"],
  ["connection", "stuck"],
  ...["is missing", "throws", "refuses", "never answers"].map(how => ["audio", how]),
]

async function setTrouble(tab, part, how) {
  if (part === "connection") network.state = how ?? "up"
  else await tab.evaluate(`setTrouble(${JSON.stringify(how)})`)
}

// Each is a way to ask for sound. It's used twice, and nothing is playing before either time.
const requests = {
  "Release": release,
  "By hand": tab => tab.click(".by-hand"),
  "Show me": tab => tab.click(".podium .ghost:not(.study)"),
  async "unmuting a take"(tab) {
    for (const press of [mute, release, mute]) await press(tab)
  },
  async "a study's Play"(tab) {
    await mute(tab)
    await requests["Show me"](tab)
    await tab.waitFor(`!document.querySelector(".study").disabled`)
    await tab.press("s")
    await tab.waitFor(shows("Events"))
    await mute(tab)
    await tab.click(".transport .play")
  },
}

// Trying every pair would take minutes, and it's only a study's sound that has code of its own.
for (const [i, [part, how]] of troubles.entries()) {
  for (const name of [Object.keys(requests)[i % 4], "a study's Play"]) {
    test(`${part} ${how}: ${name} says so, and is heard once that's over`, async () => {
      const tab = await openPage(loneDucat, { prelude })
      await setTrouble(tab, part, how)
      await requests[name](tab)
      await tab.waitFor(`${says} && (${shows("Stop")} || ${shows("Pause")})`)
      await tab.press("Escape")
      assert(await tab.evaluate(`${says} && !wasHeard`))
      await setTrouble(tab, part, null)
      await requests[name](tab)
      await tab.waitFor("wasHeard")
      assert(!await tab.evaluate(says))
      await tab.close()
    })
  }
}

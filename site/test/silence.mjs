#!/usr/bin/env node
// Keeps the built page's sound from starting, and checks that the page says so and tries again.
// This uses the browser's real clock and real audio, since the studio's never fails.
//
//     stet build --dev && SITE=site/tmp/site site/test/silence.mjs
import assert from "node:assert/strict"
import { after, test } from "node:test"
import { openBrowser, plainHost } from "./chromium.mjs"

const browser = await openBrowser(process.env.SITE)
after(() => browser.close())

// Runs in the tab before the page does. It sets `wasHeard` once any sound reaches the speakers.
function listen(saved) {
  localStorage.setItem("coins-on-a-snare", JSON.stringify(saved))
  window.wasHeard = false
  const connect = AudioNode.prototype.connect
  AudioNode.prototype.connect = function (...to) {
    const ear = new AnalyserNode(this.context, { fftSize: 32_768 })
    const samples = new Float32Array(ear.fftSize)
    connect.call(this, ear)
    setInterval(() => {
      ear.getFloatTimeDomainData(samples)
      if (samples.some(sample => Math.abs(sample) > 0.01)) window.wasHeard = true
    }, 50)
    return connect.apply(this, to)
  }
}

// This coin earns 0 points, 2.5 s after it lands.
const plans = { first_spin: [{ kind: "ducat", spin: 400, spot: { x: 0, y: 0 } }] }

async function open({ host, isMuted = false } = {}) {
  browser.network.state = "up"
  const prelude = `(${listen})(${JSON.stringify({ plans, is_muted: isMuted })})`
  const tab = await browser.openTab(prelude, { host })
  await tab.waitFor(`document.querySelector(".drum")`)
  return tab
}

const shows = text => `document.body.innerText.includes(${JSON.stringify(text)})`
const says = shows("The sound couldn't start.")

// A key that the DevTools protocol presses doesn't let a page make sound, but a click does.
async function click(tab, selector) {
  await tab.click(await tab.evaluate(`{
    const { x, y, width, height } = document.querySelector('${selector}').getBoundingClientRect();
    ({ x: x + width / 2, y: y + height / 2 })
  }`), "left")
}

const release = tab => click(tab, ".podium .primary")
const mute = tab => click(tab, "[aria-label=Mute]")

test("a take with no connection says so and scores, and the next one is heard", async () => {
  const tab = await open()
  browser.network.state = "down"
  await release(tab)
  await tab.waitFor(says)
  browser.network.state = "up"
  await tab.waitFor(`${shows("0 points")} && ${shows("Release")}`)
  assert(await tab.evaluate(`${says} && !wasHeard`))
  await release(tab)
  await tab.waitFor("wasHeard")
  assert(!await tab.evaluate(says))
  await tab.close()
})

test("over plain http, Release brings the message, and Mute clears it", async () => {
  const tab = await open({ host: plainHost })
  assert(await tab.evaluate(`!isSecureContext && !${says}`))
  await release(tab)
  await tab.waitFor(says)
  await mute(tab)
  await tab.waitFor(`!${says}`)
  await tab.close()
})

test("a muted page never has the message", async () => {
  const tab = await open({ host: plainHost, isMuted: true })
  await release(tab)
  await tab.waitFor(`${says} || ${shows("0 points")}`)
  assert(!await tab.evaluate(says))
  await tab.close()
})

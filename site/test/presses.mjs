#!/usr/bin/env node
// Tries presses that shouldn't act and that a page test can't make, such as a middle click.
//
//     stet build --dev && SITE=site/tmp/site site/test/presses.mjs
import assert from "node:assert/strict"
import { readFile } from "node:fs/promises"
import { after, test } from "node:test"
import { openBrowser } from "./chromium.mjs"

const studio = await readFile(new URL("studio.js", import.meta.url), "utf8")
const browser = await openBrowser(process.env.SITE)
after(() => browser.close())

const partners = [
  { kind: "heller", spin: 500, spot: { x: -80, y: 0 } },
  { kind: "groschen", spin: 500, spot: { x: 80, y: 0 }, landing: 300 },
]
const saved = { piece: "partners", plans: { partners }, is_muted: true }
const settings = JSON.stringify({ rate: 48_000, latencies: {}, saved })

// The studio's clock stands still between waits, so only a click can change the page.
async function open(isByHand) {
  const tab = await browser.openTab(`${studio}\ninstallStudio(${settings})`)
  await tab.evaluate("studio.loaded()")
  if (isByHand) await tab.press("h")
  await tab.evaluate("studio.wait(2850)")
  return tab
}

async function click(tab, selector, index, button) {
  const middle = await tab.evaluate(`{
    const control = document.querySelectorAll("${selector}")[${index}]
    control.scrollIntoView({ block: "center" })
    const { x, y, width, height } = control.getBoundingClientRect();
    ({ x: x + width / 2, y: y + height / 2 })
  }`)
  await tab.click(middle, button)
}

const notice = tab => tab.evaluate(`document.querySelector(".notice").textContent`)
const stored = tab => tab.evaluate(`localStorage.getItem("coins-on-a-snare")`)

for (const button of ["right", "middle"]) {
  for (const isByHand of [false, true]) {
    test(`a ${button} click does nothing ${isByHand ? "by hand" : "between takes"}`, async () => {
      const tab = await open(isByHand)
      const controls = "main :is(button, input, .head, .ring, .staff)"
      const before = [await notice(tab), await stored(tab)]
      const count = await tab.evaluate(`document.querySelectorAll("${controls}").length`)
      for (let index = 0; index < count; index++) {
        await click(tab, controls, index, button)
        assert.deepEqual([await notice(tab), await stored(tab)], before)
      }

      if (isByHand) {
        assert.equal(before[0], "Let go on bar 1, beat 1.")
        await click(tab, ".by-hand", 0, "left")
        assert.equal(await notice(tab), "Let go on bar 1, beat 3.")
      }

      await tab.close()
    })
  }
}

// Runs in the tab. A real fling would race with the test, so this repeats what Chromium sends when a
// finger stops one: the touch can't be canceled, a slider's thumb jumps, and there's no click.
async function stopCoasting(selector) {
  const control = document.querySelector(selector)
  const { x, y, width, height } = control.getBoundingClientRect()
  const send = async event => (control.dispatchEvent(event), await studio.wait(1))
  const finger = (type, downPx) => send(new PointerEvent(type, {
    bubbles: true,
    pointerType: "touch",
    pointerId: 1,
    isPrimary: true,
    clientX: x + width / 2,
    clientY: y + height / 2 + downPx,
  }))

  await finger("pointerdown", 0)
  await send(new TouchEvent("touchstart", { bubbles: true, cancelable: false }))
  if (control.type === "range") {
    control.value = control.max
    await send(new Event("input", { bubbles: true }))
  }

  await finger("pointermove", 5)
  await finger("pointerup", 5)
}

for (const selector of [".head", ".ring", ".staff", "#spin", "#cue"]) {
  test(`a finger that stops a coasting page on ${selector} changes no coin`, async () => {
    const tab = await open(false)
    await click(tab, "#purse-heller", 0, "left")
    const before = await stored(tab)
    await tab.evaluate(`(${stopCoasting})("${selector}")`)
    assert.equal(await stored(tab), before)
    await tab.close()
  })
}

test("in a study, only the main button or a true tap chooses a moment", async () => {
  const tab = await open(false)
  await tab.press(" ")
  await tab.evaluate("studio.wait(2000)")
  await tab.press("s")
  const moment = () =>
    tab.evaluate(`studio.wait(1).then(() => document.querySelector(".moment").textContent)`)
  const before = await moment()
  await click(tab, ".logbook button", 0, "left")
  const start = await moment()
  assert.notEqual(start, before)
  for (const button of ["right", "middle"]) await click(tab, ".scrubber", 0, button)
  for (const selector of [".scrubber", "#moment"]) {
    await tab.evaluate(`(${stopCoasting})("${selector}")`)
  }

  assert.equal(await moment(), start)
  await click(tab, ".scrubber", 0, "left")
  assert.equal(await moment(), before)
  await tab.close()
})

#!/usr/bin/env node
// Tries presses that a page test can't make, such as a middle click or a pen's.
//
//     stet build --dev && SITE=site/tmp/site site/test/presses.mjs
import assert from "node:assert/strict"
import { test } from "node:test"
import { laptop, openInStudio, savedText, saveOf, tossed } from "./page.mjs"

const partners = [tossed("heller", 500, -80), tossed("groschen", 500, 80, 0, { landing: 300 })]

// By hand, this stops at the first beat. The clock then stands still, so only a click can change
// the page.
async function setUpPartners(isByHand) {
  const tab = await openInStudio(saveOf("partners", partners, { is_muted: true }))
  if (isByHand) await tab.press("h")
  await tab.evaluate("studio.wait(2850)")
  return tab
}

const notice = tab => tab.evaluate(`document.querySelector(".notice").textContent`)

for (const button of ["right", "middle"]) {
  for (const isByHand of [false, true]) {
    test(`a ${button} click does nothing ${isByHand ? "by hand" : "between takes"}`, async () => {
      const tab = await setUpPartners(isByHand)
      const controls = "main :is(button, input, .head, .ring, .staff)"
      const before = [await notice(tab), await savedText(tab)]
      const count = await tab.evaluate(`document.querySelectorAll("${controls}").length`)
      for (let index = 0; index < count; index++) {
        await tab.click(controls, { index, button })
        assert.deepEqual([await notice(tab), await savedText(tab)], before)
      }

      if (isByHand) {
        assert.equal(before[0], "Let go on bar 1, beat 1.")
        await tab.click(".by-hand")
        assert.equal(await notice(tab), "Let go on bar 1, beat 3.")
      }

      await tab.close()
    })
  }
}

// Runs in the tab. A real fling would race with the test, so this repeats what Chromium sends when a
// finger stops one: the touch can't be canceled, a slider's thumb jumps, and there's no click.
async function stopCoasting(selector) {
  const control = document.querySelector(selector)
  const { x, y, width, height } = control.getBoundingClientRect()
  const send = async event => (control.dispatchEvent(event), await studio.wait(1))
  const finger = (type, downPx) => send(new PointerEvent(type, {
    bubbles: true,
    pointerType: "touch",
    pointerId: 1,
    isPrimary: true,
    clientX: x + width / 2,
    clientY: y + height / 2 + downPx,
  }))

  await finger("pointerdown", 0)
  await send(new TouchEvent("touchstart", { bubbles: true, cancelable: false }))
  if (control.type === "range") {
    control.value = control.max
    await send(new Event("input", { bubbles: true }))
  }

  await finger("pointermove", 5)
  await finger("pointerup", 5)
}

for (const selector of [".head", ".ring", ".staff", "#spin", "#cue"]) {
  test(`a finger that stops a coasting page on ${selector} changes no coin`, async () => {
    const tab = await setUpPartners(false)
    await tab.click("#purse-heller")
    const before = await savedText(tab)
    await tab.evaluate(`(${stopCoasting})("${selector}")`)
    assert.equal(await savedText(tab), before)
    await tab.close()
  })
}

test("in a study, only the main button or a true tap chooses a moment", async () => {
  const tab = await setUpPartners(false)
  await tab.press(" ")
  await tab.evaluate("studio.wait(2000)")
  await tab.press("s")
  const moment = () =>
    tab.evaluate(`studio.wait(1).then(() => document.querySelector(".moment").textContent)`)
  const before = await moment()
  await tab.click(".logbook button")
  const start = await moment()
  assert.notEqual(start, before)
  for (const button of ["right", "middle"]) await tab.click(".scrubber", { button })
  for (const selector of [".scrubber", "#moment"]) {
    await tab.evaluate(`(${stopCoasting})("${selector}")`)
  }

  assert.equal(await moment(), start)
  await tab.click(".scrubber")
  assert.equal(await moment(), before)
  await tab.close()
})

const pointers = [["pen", "lifts", "60 mm left"], ["mouse", "is pressed", "50 mm right"]]

for (const [pointerType, when, whileDown] of pointers) {
  test(`a ${pointerType} on the bare head brings the coin as it ${when}`, async () => {
    const saved = saveOf("first_spin", [tossed("ducat", 600, -60)], { is_muted: true })
    const tab = await openInStudio(saved, { device: laptop })

    // The picture is 720 units wide, at 2.4 to a millimeter. The head's middle is at 360 and 258.
    const [head] = await tab.boxesOf(".head")
    const scale = head.width / 720
    const place = { x: head.x + scale * (360 + 50 * 2.4), y: head.y + scale * 258 }
    for (const [type, spot] of [["mousePressed", whileDown], ["mouseReleased", "50 mm right"]]) {
      await tab.command("Input.dispatchMouseEvent",
        { type, pointerType, button: "left", clickCount: 1, ...place })
      assert.equal(await tab.evaluate(`document.querySelector(".ring").ariaDescription`),
        `${spot} and 0 mm forward. The arrow keys move it.`)
    }

    await tab.close()
  })
}

#!/usr/bin/env node
// Moves two fingers at once on a phone's score, and reads the page's zoom, which a page test can't.
//
//     stet build --dev && SITE=site/tmp/site site/test/zoom.mjs
import assert from "node:assert/strict"
import { test } from "node:test"
import { openPage, savedText, saveOf, tossed } from "./page.mjs"

const phone = {
  "Emulation.setDeviceMetricsOverride":
    { width: 390, height: 664, deviceScaleFactor: 1, mobile: true },
  "Emulation.setTouchEmulationEnabled": { enabled: true, maxTouchPoints: 5 },
}

const sixCoins = ["heller", "kreuzer", "ducat", "groschen", "florin", "thaler"]
  .map((kind, i) => tossed(kind, 600, 38 * i - 95))

// Leaves the score in the middle of the screen.
async function showScore(isStudy) {
  const tab = await openPage(saveOf("grand_waltz", sixCoins, { is_muted: true }), { device: phone })
  if (isStudy) {
    await tab.press(" ")
    await tab.waitFor(`!document.querySelector(".study").disabled`)
    await tab.press("s")
    await tab.waitFor(`document.querySelector(".scrubber")`)
  }

  await frames(tab)
  await tab.evaluate(`document.querySelector(".sheet").scrollIntoView({ block: "center" })`)
  await frames(tab)
  return tab
}

const frames = tab =>
  tab.evaluate("new Promise(done => requestAnimationFrame(() => requestAnimationFrame(done)))")

// Each finger lands on a coin's lane, `aside` pixels right of its middle, and moves by `by`.
async function swipe(tab, fingers) {
  const lanes = await Promise.all(fingers.map(({ coin }) => tab.boxesOf(`.${coin} .staff`)))
  const at = part => fingers.map(({ aside, by }, id) => {
    const [{ x, y, width, height }] = lanes[id]
    return { id, x: x + width / 2 + aside + part * by[0], y: y + height / 2 + part * by[1] }
  })
  const send = async (type, touchPoints) => {
    await tab.command("Input.dispatchTouchEvent", { type, touchPoints })
    await frames(tab)
  }

  await send("touchStart", at(0).slice(0, 1))
  await send("touchStart", at(0))
  for (let step = 1; step <= 10; step++) await send("touchMove", at(step / 10))
  await send("touchEnd", [])
}

const state = async tab =>
  [await savedText(tab), await tab.evaluate(`document.querySelector(".moment")?.textContent`)]

for (const isStudy of [false, true]) {
  const where = isStudy ? "in a study" : "between takes"

  test(`${where}, a pinch on the score zooms the page and does nothing else`, async () => {
    const tab = await showScore(isStudy)
    const before = await state(tab)
    await swipe(tab, [
      { coin: "kreuzer", aside: 30, by: [40, -30] },
      { coin: "groschen", aside: -30, by: [-40, 30] },
    ])
    assert(await tab.evaluate("visualViewport.scale") > 1.3)
    assert.deepEqual(await state(tab), before)
    await tab.close()
  })

  test(`${where}, two fingers down a lane scroll the page and do nothing else`, async () => {
    const tab = await showScore(isStudy)
    const [before, top] = [await state(tab), await tab.evaluate("scrollY")]
    await swipe(tab, [-30, 30].map(aside => ({ coin: "groschen", aside, by: [8, 100] })))
    assert(await tab.evaluate("scrollY") < top - 30)
    assert.deepEqual(await state(tab), before)
    await tab.close()
  })
}

#!/usr/bin/env node
// Looks at the pixels of a study's pencil, since a page test can't see how it's clipped or colored.
//
//     stet build --dev && SITE=site/tmp/site site/test/pencil.mjs
import assert from "node:assert/strict"
import { test } from "node:test"
import { cuttingIn, laptop, openInStudio, pixelsIn, pixelsOver } from "./page.mjs"

// The score of Cutting In is 15 beats long.
const scoreSeconds = 11.25

async function studyCuttingIn() {
  const tab = await openInStudio({ ...cuttingIn, is_muted: true }, { device: laptop, rate: 4000 })
  await tab.press(" ")
  await tab.evaluate("studio.wait(11_000)")
  await tab.press("s")
  await tab.evaluate("studio.wait(1)")
  await tab.waitFor("document.getAnimations().length === 0")
  return tab
}

// Runs in the tab. For each point in the window, it says whether that's inside a shape.
function areInside(selector, points) {
  const shape = document.querySelector(selector)
  const toShape = shape.getScreenCTM().inverse()
  return points.map(([x, y]) => shape.isPointInFill(new DOMPoint(x, y).matrixTransform(toShape)))
}

for (const [coin, ending] of [["florin", 2.22], ["thaler", 6.72]]) {
  test(`the ${coin}'s hatching fills its own rattle, which ends at ${ending} s`, async () => {
    const tab = await studyCuttingIn()
    const [lane] = await tab.boxesOf(`.${coin} .staff`)
    const pixels = await pixelsOver(tab, lane, `.${coin} .hatching`)
    const isHatched = ({ color, behind }) => behind[0] - color[0] > 10
    const secondsAt = ({ x }) => (x - lane.x) / lane.width * scoreSeconds
    const last = Math.max(...pixels.filter(isHatched).map(secondsAt))
    assert(Math.abs(last - ending) < 0.06, `it stops at ${last} s`)

    // One pixel in three is a stroke, in the rattle's thin first half as in its thick second one.
    // It shows only on the paper, and not over the hairpin, which is as dark.
    const points = JSON.stringify(pixels.map(({ x, y }) => [x, y]))
    const inside = await tab.evaluate(`(${areInside})(".${coin} .pencil-rattle", ${points})`)
    for (const isLate of [false, true]) {
      const half = pixels
        .filter((pixel, i) => inside[i] && pixel.behind[1] > 200)
        .filter(pixel => (secondsAt(pixel) > ending / 2) === isLate)
      const share = half.filter(isHatched).length / half.length
      assert(0.25 < share && share < 0.55, `${share} of the rattle is hatched`)
    }

    // A pixel on the rattle's edge may be hatched though its middle is outside.
    const strays = pixels.filter((pixel, i) => !inside[i] && isHatched(pixel))
    assert(strays.length < 0.15 * pixels.filter(isHatched).length, `${strays.length} are outside`)
    await tab.close()
  })
}

test("each knock to come is a red ring with a pale middle", async () => {
  const tab = await studyCuttingIn()
  const dots = await tab.boxesOf(".pencil-knock")
  assert.equal(dots.length, 3)
  for (const { x, y } of dots) {
    const pixels = await pixelsIn(tab, { x: x - 6, y: y - 6, width: 12, height: 12 })
    const colorsNear = (right, down, reach) => pixels
      .filter(pixel => Math.hypot(pixel.x - x - right, pixel.y - y - down) <= reach)
      .map(pixel => pixel.color)

    // The ring is 2.5 to 4 px out, give or take half a pixel, as the lane is drawn on whole ones.
    const middle = colorsNear(0, 0, 1)
    assert(middle.length > 0 && middle.every(color => Math.min(...color) > 220), `${middle}`)
    for (let eighth = 0; eighth < 8; eighth++) {
      const angle = eighth * Math.PI / 4
      const ring = colorsNear(3.25 * Math.cos(angle), 3.25 * Math.sin(angle), 1)
      assert(ring.some(([red, green, blue]) => red > 180 && green < 60 && blue < 60), `${ring}`)
    }
  }

  await tab.close()
})

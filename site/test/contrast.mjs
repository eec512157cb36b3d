#!/usr/bin/env node
// Looks at the built page's pixels with forced colors, which a page test can't turn on.
//
//     stet build --dev && SITE=site/tmp/site site/test/contrast.mjs
import assert from "node:assert/strict"
import { test } from "node:test"
import { laptop, openInStudio, pixelsOver, saveOf, tossed } from "./page.mjs"

// Plays a take to its end.
async function play(theme, saved) {
  const features = [
    { name: "forced-colors", value: "active" },
    { name: "prefers-color-scheme", value: theme },
    { name: "prefers-reduced-motion", value: "reduce" },
  ]
  const device = { ...laptop, "Emulation.setEmulatedMedia": { features } }
  const tab = await openInStudio({ ...saved, is_muted: true }, { device, rate: 4000 })
  await tab.press(" ")
  await tab.evaluate("studio.wait(20_000)")

  // A bell swings back on the browser's own clock, which the studio has outrun.
  await tab.waitFor("document.getAnimations().length === 0")
  return tab
}

const linear = byte => byte <= 10 ? byte / 3295 : ((byte / 255 + 0.055) / 1.055) ** 2.4
const lightOf = color =>
  [0.2126, 0.7152, 0.0722].reduce((sum, part, at) => sum + part * linear(color[at]), 0.05)

// It has a contrast of 3 to 1 or more with what's behind it.
function standsOut({ color, behind }) {
  const ratio = lightOf(color) / lightOf(behind)
  return Math.max(ratio, 1 / ratio) >= 3
}

// For each match, its size and its `ink`, which is the area that would plainly change if it went.
async function look(tab, selector) {
  const boxes = await tab.boxesOf(selector)
  assert(boxes.length > 0, `there's no ${selector}`)
  for (const [i, box] of boxes.entries()) {
    const { x, y, width, height } = box
    const around = { x: x - 5, y: y - 5, width: width + 10, height: height + 10 }
    box.ink = (await pixelsOver(tab, around, selector, i)).filter(standsOut).length / 4
  }

  return boxes
}

// A solid star covers about a fifth of a square that's as wide as its type is high.
async function starsIn(tab, selector) {
  const type = await tab.evaluate(
    `parseFloat(getComputedStyle(document.querySelector("${selector} .stars")).fontSize)`)
  const shares = (await look(tab, `${selector} .stars > *`)).map(({ ink }) => ink / type ** 2)
  return shares.map(share => share > 0.16 ? "★" : share < 0.12 ? "☆" : share).join("")
}

async function assertBellsShow(tab) {
  // A bell is a shape within its box, and not the box.
  for (const { ink, width, height } of await look(tab, ".target svg")) {
    assert(0.15 < ink / (width * height) && ink / (width * height) < 0.6, `a bell's ink is ${ink}`)
  }

  // Its line lies over the beat's, so it has to be wider than that.
  for (const { ink, height } of await look(tab, ".target")) {
    assert(ink > 2 * height, `a line's ink is ${ink}`)
  }
}

// Of each kind, some mark has to cover a dot's area, and `share` of its own box.
async function assertMarksShow(tab, selectors, share = 0) {
  for (const selector of selectors.split(", ")) {
    const marks = await look(tab, selector)
    const shows = ({ ink, width, height }) => ink > Math.max(10, share * width * height)
    assert(marks.some(shows), `${selector} has an ink of ${marks.map(({ ink }) => ink)}`)
  }
}

// Its bells end up perfect, claimed and free, and the encore's hooks lie over them.
const busyEncore = {
  ...saveOf("encore", [
    tossed("kreuzer", 760, 17, 78),
    tossed("thaler", 890, -70, -46, { landing: 300 }),
  ]),
  encore_targets: [6, 12, 20],
  bests_by_hand: { first_spin: 59, partners: 60, oom_pah_pah: 80, cutting_in: 95 },
}

for (const theme of ["dark", "light"]) {
  test(`in a ${theme} theme, 0 points has no solid star, and the bell shows`, async () => {
    const tab = await play(theme, {})
    assert.equal(await starsIn(tab, ".notice"), "☆☆☆")
    assert.equal(await starsIn(tab, "[role=tab]:nth-of-type(-n + 2)"), "☆☆☆☆☆☆")
    await assertBellsShow(tab)
    await tab.close()
  })

  test(`in a ${theme} theme, 89 points has two solid stars, there and on its tab`, async () => {
    const tab = await play(theme, saveOf("first_spin", [tossed("ducat", 700)]))
    assert.equal(await starsIn(tab, ".notice"), "★★☆")
    assert.equal(await starsIn(tab, "[role=tab]:first-of-type"), "★★☆")
    await tab.close()
  })

  test(`in a ${theme} theme, each tab has just the stars that it has earned`, async () => {
    const tab = await play(theme, busyEncore)
    assert.equal(await starsIn(tab, "[role=tab]:nth-of-type(-n + 4)"), "☆☆☆★☆☆★★☆★★★")
    await tab.close()
  })

  test(`in a ${theme} theme, each kind of mark on the score shows, in a study too`, async () => {
    const tab = await play(theme, busyEncore)
    await assertBellsShow(tab)
    await assertMarksShow(tab, ".hairpin, .knock, .miss, .ending, .hook:last-of-type")
    await tab.press("s")
    await tab.evaluate("studio.wait(1)")
    await assertBellsShow(tab)
    await assertMarksShow(tab, ".playhead, .pencil-rattle, .pencil-knock, .pencil-miss")
    await assertMarksShow(tab, ".pencil-ending")
    await assertMarksShow(tab, ".purse [aria-pressed=true], .logbook [aria-current=true]", 0.04)
    await tab.close()
  })
}

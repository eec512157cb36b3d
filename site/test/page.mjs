// Opens the built page for a script's tests, which all share one browser.
import { readFile } from "node:fs/promises"
import { after } from "node:test"
import { openBrowser } from "./chromium.mjs"

const saveKey = "coins-on-a-snare"
const studio = await readFile(new URL("studio.js", import.meta.url), "utf8")
const browser = await openBrowser(process.env.SITE)
after(() => browser.close())

export const network = browser.network

// `x` and `y` are in millimeters from the middle of the head, and `more` has any other settings.
export const tossed = (kind, spin, x = 0, y = 0, more) => ({ kind, spin, spot: { x, y }, ...more })

// A save in which this piece is open, with these coins on the drum.
export const saveOf = (piece, tosses, more) => ({ piece, plans: { [piece]: tosses }, ...more })

// These are the house's coins.
export const cuttingIn = saveOf("cutting_in", [
  tossed("florin", 320, -58, 0, { turning: "counter" }),
  tossed("thaler", 755, 23, 47),
])

// A window of 1366 by 768, whose screen has two pixels across each of the page's.
export const laptop = {
  "Emulation.setDeviceMetricsOverride":
    { width: 1366, height: 768, deviceScaleFactor: 2, mobile: false },
}

export const savedText = tab => tab.evaluate(`localStorage.getItem("${saveKey}")`)

// The page runs on the browser's real clock and real audio. The options are those of `openTab`.
export async function openPage(saved, { prelude = "", ...options } = {}) {
  const save = `localStorage.setItem("${saveKey}", ${JSON.stringify(JSON.stringify(saved))})`
  const tab = await browser.openTab(`${save};\n${prelude}`, options)
  await tab.waitFor(`document.querySelector(".drum")`)
  return tab
}

// The page runs in the studio, whose clock stands still except during `studio.wait`. The settings
// are those of `installStudio`.
export function openInStudio(saved, { device, ...settings } = {}) {
  const prelude = `${studio}\ninstallStudio(${JSON.stringify(settings)})`
  return openPage(saved, { prelude, device })
}

// Runs in the tab, since Node can't read a PNG.
async function decode(picture) {
  const image = await createImageBitmap(new Blob([Uint8Array.fromBase64(picture)]))
  const pen = new OffscreenCanvas(image.width, image.height).getContext("2d")
  pen.drawImage(image, 0, 0)
  const { data } = pen.getImageData(0, 0, image.width, image.height)
  return { across: image.width, bytes: new Uint8Array(data.buffer).toBase64() }
}

// The screen's pixels in a box, row by row. Each has its `color`, and its place in the window.
export async function pixelsIn(tab, box) {
  const [x, y, width, height] = [box.x, box.y, box.width, box.height].map(Math.round)
  const clip = { x, y, width, height, scale: 1 }
  const { data } = await tab.command("Page.captureScreenshot", { clip })
  const { across, bytes } = await tab.evaluate(`(${decode})("${data}")`)
  const colors = Buffer.from(bytes, "base64")
  return Array.from({ length: colors.length / 4 }, (_, i) => ({
    x: x + (i % across + 0.5) * width / across,
    y: y + (Math.floor(i / across) + 0.5) * width / across,
    color: [...colors.subarray(4 * i, 4 * i + 3)],
  }))
}

// The same, but each pixel also has the color `behind` one of a selector's matches.
export async function pixelsOver(tab, box, selector, index = 0) {
  const element = `document.querySelectorAll(${JSON.stringify(selector)})[${index}]`
  await tab.evaluate(`${element}.style.opacity = "0"`)
  const without = await pixelsIn(tab, box)
  await tab.evaluate(`${element}.style.opacity = ""`)
  return (await pixelsIn(tab, box)).map((pixel, i) => ({ ...pixel, behind: without[i].color }))
}

// Opens the built page for a script's tests, which all share one browser.
import { readFile } from "node:fs/promises"
import { after } from "node:test"
import { openBrowser } from "./chromium.mjs"

const saveKey = "coins-on-a-snare"
const studio = await readFile(new URL("studio.js", import.meta.url), "utf8")
const browser = await openBrowser(process.env.SITE)
after(() => browser.close())

export const network = browser.network

// `x` and `y` are in millimeters from the middle of the head, and `more` has any other settings.
export const tossed = (kind, spin, x = 0, y = 0, more) => ({ kind, spin, spot: { x, y }, ...more })

// A save in which this piece is open, with these coins on the drum.
export const saveOf = (piece, tosses, more) => ({ piece, plans: { [piece]: tosses }, ...more })

// These are the house's coins.
export const cuttingIn = saveOf("cutting_in", [
  tossed("florin", 320, -58, 0, { turning: "counter" }),
  tossed("thaler", 755, 23, 47),
])

// A window of 1366 by 768, whose screen has two pixels across each of the page's.
export const laptop = {
  "Emulation.setDeviceMetricsOverride":
    { width: 1366, height: 768, deviceScaleFactor: 2, mobile: false },
}

export const savedText = tab => tab.evaluate(`localStorage.getItem("${saveKey}")`)

// The page runs on the browser's real clock and real audio. The options are those of `openTab`.
export async function openPage(saved, { prelude = "", ...options } = {}) {
  const save = `localStorage.setItem("${saveKey}", ${JSON.stringify(JSON.stringify(saved))})`
  const tab = await browser.openTab(`${save};\n${prelude}`, options)
  await tab.waitFor(`document.querySelector(".drum")`)
  return tab
}

// The page runs in the studio, whose clock stands still except during `studio.wait`. The settings
// are those of `installStudio`.
export function openInStudio(saved, { device, ...settings } = {}) {
  const prelude = `${studio}\ninstallStudio(${JSON.stringify(settings)})`
  return openPage(saved, { prelude, device })
}

// Serves the built site on the loopback address, and drives a Chromium that shows it.
import { spawn } from "node:child_process"
import { once } from "node:events"
import { mkdtemp, readFile, rm } from "node:fs/promises"
import { createServer } from "node:http"
import { tmpdir } from "node:os"
import { extname, join } from "node:path"
import { setTimeout as sleep } from "node:timers/promises"

const types = { ".html": "text/html", ".js": "text/javascript", ".svg": "image/svg+xml" }
const names = ["chromium", "chromium-browser", "google-chrome"]

// Chromium is told that this name is the loopback address, but doesn't trust it as it does that.
export const plainHost = "coins.test"

// `network.state` is "up", "down" to break each connection, "stuck" to leave each unanswered, or
// "slow" to take 3 s over each answer.
async function serve(folder, network) {
  const server = createServer(async (request, response) => {
    if (network.state === "down") request.socket.destroy()
    if (network.state === "down" || network.state === "stuck") return
    if (network.state === "slow") await sleep(3000)
    const path = new URL(request.url, "http://127.0.0.1").pathname
    const file = join(folder, path === "/" ? "index.html" : path)
    const body = await readFile(file).catch(() => null)
    response.writeHead(body ? 200 : 404, { "content-type": types[extname(file)] ?? "text/plain" })
    response.end(body)
  })
  await once(server.listen(0, "127.0.0.1"), "listening")
  return server
}

// Chromium exits by itself when its pipe closes, so it can't outlive this script.
async function launch(profile) {
  const flags = ["--headless", "--remote-debugging-pipe", `--user-data-dir=${profile}`]
  flags.push(`--host-resolver-rules=MAP ${plainHost} 127.0.0.1`, "--no-proxy-server")
  if (process.env.STET_NO_BROWSER_SANDBOX === "1") flags.push("--no-sandbox")
  const chosen = process.env.CHROME_PATH ?? process.env.CHROME
  for (const name of chosen ? [chosen] : names) {
    const child = spawn(name, flags, { stdio: ["ignore", "ignore", "ignore", "pipe", "pipe"] })
    if (await once(child, "spawn").then(() => true, () => false)) return child
  }

  throw new Error("Chromium wasn't found on PATH, or by CHROME_PATH")
}

// Returns a function that sends a command of the DevTools protocol, and waits for its result.
function connect(child) {
  const waiting = new Map()
  let sent = 0
  let unread = ""
  child.stdio[4].setEncoding("utf8").on("data", text => {
    const messages = (unread + text).split("\0")
    unread = messages.pop()
    for (const { id, result, error } of messages.map(message => JSON.parse(message))) {
      if (error) waiting.get(id)?.reject(new Error(error.message))
      else waiting.get(id)?.resolve(result)
    }
  })
  child.on("exit", () => waiting.forEach(({ reject }) => reject(new Error("Chromium exited"))))

  return (method, params = {}, sessionId) => new Promise((resolve, reject) => {
    waiting.set(++sent, { resolve, reject })
    child.stdio[3].write(JSON.stringify({ id: sent, method, params, sessionId }) + "\0")
  })
}

export async function openBrowser(folder) {
  const profile = await mkdtemp(join(tmpdir(), "coins-"))
  const child = await launch(profile)
  const exited = once(child, "exit")
  const send = connect(child)
  const network = { state: "up" }
  const server = await serve(folder, network)

  // The tab runs `prelude` before any of the page's own code. `device` has the commands that set
  // the tab up, each with its parameters.
  async function openTab(prelude, { device = {}, host = "127.0.0.1" } = {}) {
    const { targetId } = await send("Target.createTarget", { url: "about:blank" })
    const { sessionId } = await send("Target.attachToTarget", { targetId, flatten: true })
    const command = (method, params) => send(method, params, sessionId)
    await command("Page.enable")
    for (const [method, params] of Object.entries(device)) await command(method, params)
    await command("Page.addScriptToEvaluateOnNewDocument", { source: prelude })
    await command("Page.navigate", { url: `http://${host}:${server.address().port}/` })

    async function evaluate(expression) {
      const { result, exceptionDetails } =
        await command("Runtime.evaluate", { expression, awaitPromise: true, returnByValue: true })
      if (exceptionDetails) throw new Error(exceptionDetails.exception.description)
      return result.value
    }

    // Scrolls to one of a selector's matches, and returns the middle of it.
    const middleOf = (selector, index = 0) => evaluate(`{
      const control = document.querySelectorAll(${JSON.stringify(selector)})[${index}]
      control.scrollIntoView({ block: "center" })
      const { x, y, width, height } = control.getBoundingClientRect();
      ({ x: x + width / 2, y: y + height / 2 })
    }`)

    return {
      command,
      evaluate,
      boxesOf: selector => evaluate(`[...document.querySelectorAll(${JSON.stringify(selector)})]
        .map(it => it.getBoundingClientRect().toJSON())`),
      async waitFor(expression) {
        const deadline = Date.now() + 30_000
        while (!await evaluate(`Boolean(${expression})`)) {
          if (Date.now() > deadline) throw new Error(`${expression} never became true`)
          await sleep(20)
        }
      },
      async press(key) {
        for (const type of ["keyDown", "keyUp"]) {
          await command("Input.dispatchKeyEvent", { type, key })
        }
      },
      async click(selector, { index = 0, button = "left" } = {}) {
        const { x, y } = await middleOf(selector, index)
        for (const type of ["mousePressed", "mouseReleased"]) {
          await command("Input.dispatchMouseEvent", { type, x, y, button, clickCount: 1 })
        }
      },
      close: () => send("Target.closeTarget", { targetId }),
    }
  }

  async function close() {
    server.close()
    server.closeAllConnections()
    await Promise.race([send("Browser.close").catch(() => {}), exited])
    await exited
    await rm(profile, { recursive: true, force: true, maxRetries: 5 })
  }

  return { network, openTab, close }
}

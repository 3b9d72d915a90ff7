// Opens the built site in Chromium, for what a page test can't set: the browser's default text size.
import { spawn } from "node:child_process"
import { mkdtempSync, readFileSync, rmSync } from "node:fs"
import { createServer } from "node:http"
import { tmpdir } from "node:os"
import { extname, join } from "node:path"

const types = { ".html": "text/html", ".css": "text/css", ".js": "text/javascript" }

async function serve(site) {
  const server = createServer((request, response) => {
    const file = join(site, request.url === "/" ? "index.html" : request.url)
    try {
      const body = readFileSync(file)
      response.writeHead(200, { "content-type": types[extname(file)] ?? "text/plain" }).end(body)
    } catch {
      response.writeHead(404).end()
    }
  })
  await new Promise(listening => server.listen(0, "127.0.0.1", listening))
  return server
}

// Returns the browser's process, and a function that calls its DevTools protocol.
function launch(profile) {
  const flags = ["--headless", "--no-sandbox", "--remote-debugging-pipe", "--mute-audio"]
  const browser = spawn(
    process.env.CHROME ?? process.env.CHROME_PATH ?? "chromium",
    [...flags, "--disable-gpu", "--disable-background-networking", `--user-data-dir=${profile}`],
    { stdio: ["ignore", "ignore", "ignore", "pipe", "pipe"] },
  )
  const waiting = new Map()
  let unread = "", calls = 0
  browser.stdio[4].setEncoding("utf8").on("data", text => {
    const messages = (unread + text).split("\0")
    unread = messages.pop()
    for (const message of messages.map(text => JSON.parse(text))) waiting.get(message.id)?.(message)
  })
  browser.on("exit", () => waiting.forEach(answer => answer({ error: { message: "it exited" } })))
  const call = (method, params, sessionId) => new Promise((resolve, reject) => {
    waiting.set(++calls, ({ result, error }) =>
      error ? reject(new Error(`${method}: ${error.message}`)) : resolve(result))
    browser.stdio[3].write(JSON.stringify({ id: calls, method, params, sessionId }) + "\0")
  })
  return [browser, call]
}

// This runs in the page. Frames come only when they're asked for, and paint nothing, to be quick.
function takeOverFrames() {
  let due = [], now = 0
  window.requestAnimationFrame = callback => due.push(callback)
  window.runFrames = async (count, ms) => {
    for (let frame = 0; frame < count; frame++) {
      now += ms
      for (const callback of due.splice(0)) callback(now)
      await scheduler.postTask(() => {})
    }
  }
  for (const name of ["fill", "stroke", "fillRect", "fillText", "strokeText", "drawImage"]) {
    CanvasRenderingContext2D.prototype[name] = () => {}
  }
}

// Gives `use` a tab on a device with or without a touch screen, whose default text is `text` px.
export async function withTab({ isTouch, text }, use) {
  const server = await serve(process.env.SITE)
  const profile = mkdtempSync(join(tmpdir(), "schoolhouse-"))
  const [browser, call] = launch(profile)
  try {
    const { targetId } = await call("Target.createTarget", { url: "about:blank" })
    const { sessionId } = await call("Target.attachToTarget", { targetId, flatten: true })
    const send = (method, params) => call(method, params, sessionId)
    const run = async (code, ...values) => {
      const expression = `(${code})(...${JSON.stringify(values)})`
      const { result, exceptionDetails } =
        await send("Runtime.evaluate", { expression, awaitPromise: true, returnByValue: true })
      if (exceptionDetails) throw new Error(result.description)
      return result.value
    }
    const resize = (width, height) => send(
      "Emulation.setDeviceMetricsOverride", { width, height, deviceScaleFactor: 1, mobile: false })
    const wait = seconds => run(count => runFrames(count, 250), 4 * seconds)
    const load = async () => {
      await send("Page.navigate", { url: `http://127.0.0.1:${server.address().port}/` })
      while (!await run(() => document.readyState === "complete" && !!document.querySelector("canvas")));

      // The page is still laid out and takes presses, but the browser needn't draw it at each size.
      await run(() => { document.body.style.opacity = 0 })
      await wait(1)
    }

    await send("Page.enable")
    await send("Page.setFontSizes", { fontSizes: { standard: text } })
    await send("Emulation.setTouchEmulationEnabled", { enabled: isTouch })
    await send("Page.addScriptToEvaluateOnNewDocument", { source: `(${takeOverFrames})()` })
    await use({ send, run, resize, wait, load })
  } finally {
    const exited = new Promise(resolve => browser.on("close", resolve))
    await call("Browser.close").catch(() => {})
    await exited
    server.close()
    rmSync(profile, { recursive: true, force: true, maxRetries: 5 })
  }
}

// This runs in the page, and gives the scale and the origin that the last frame was painted with.
export function readCamera() {
  const canvas = document.querySelector("canvas")
  const { a, e, f } = canvas.getContext("2d").getTransform()
  const density = canvas.height / canvas.clientHeight
  return { scale: a / density, x: e / density, y: f / density }
}

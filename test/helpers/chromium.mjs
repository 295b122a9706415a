// Opens the built site in Chromium, for the scripts that need what a page test can't set up.
import { spawn } from "node:child_process"
import { once } from "node:events"
import { mkdtemp, readFile, rm } from "node:fs/promises"
import { createServer } from "node:http"
import { tmpdir } from "node:os"
import { extname, join } from "node:path"
import { setTimeout as sleep } from "node:timers/promises"

const contentTypes = { ".html": "text/html", ".js": "text/javascript", ".svg": "image/svg+xml" }

async function serveSite() {
  const server = createServer(async (request, response) => {
    const { pathname } = new URL(request.url, "http://localhost")
    const file = join(process.env.SITE, pathname == "/" ? "index.html" : pathname)
    const body = await readFile(file).catch(() => null)
    response.writeHead(body ? 200 : 404, { "content-type": contentTypes[extname(file)] ?? "" })
    response.end(body)
  })

  await once(server.listen(0, "127.0.0.1"), "listening")
  return server
}

// Returns a function that sends a DevTools command down Chromium's pipe, and waits for its answer.
function connect(browser) {
  const waiting = new Map()
  let sent = 0, unread = ""
  browser.stdio[4].setEncoding("utf8").on("data", text => {
    const messages = (unread + text).split("\0")
    unread = messages.pop()
    for (const message of messages.map(it => JSON.parse(it))) waiting.get(message.id)?.(message)
  })

  return async (method, params = {}, sessionId) => {
    const id = ++sent
    browser.stdio[3].write(JSON.stringify({ id, method, params, sessionId }) + "\0")
    const { result, error } = await Promise.race([
      new Promise(resolve => waiting.set(id, resolve)),
      sleep(120_000, { error: { message: "no answer in two minutes" } }, { ref: false }),
    ])
    if (error) throw new Error(`${method}: ${error.message}`)
    return result
  }
}

// Opens a colony in a browser of its own, which is closed when the test ends.
export async function openColony(test, device) {
  const server = await serveSite()
  const profile = await mkdtemp(join(tmpdir(), "ants-"))

  // With no GPU, the same drawing always gives the same pixels.
  const flags = ["--headless", "--disable-gpu", "--remote-debugging-pipe", `--user-data-dir=${profile}`]

  // Chromium has no sandbox for root.
  if (process.getuid() == 0) flags.push("--no-sandbox")
  const stdio = ["ignore", "ignore", "ignore", "pipe", "pipe"]
  const browser = spawn(process.env.CHROME_PATH ?? "chromium", flags, { stdio })
  const exited = once(browser, "exit")
  const send = connect(browser)
  test.after(async () => {
    send("Browser.close")
    await exited
    server.close()
    await rm(profile, { recursive: true, maxRetries: 10 })
  })

  const { targetId } = await send("Target.createTarget", { url: "about:blank" })
  const { sessionId } = await send("Target.attachToTarget", { targetId, flatten: true })
  const origin = `http://127.0.0.1:${server.address().port}`
  const tab = new Tab((method, params) => send(method, params, sessionId), origin)
  await tab.startOver(device)
  return tab
}

// Asks until the answer is truthy or half a minute has passed, and returns the last answer.
async function eventually(ask) {
  const deadline = Date.now() + 30_000
  for (;;) {
    const answer = await ask()
    if (answer || Date.now() > deadline) return answer
    await sleep(50)
  }
}

class Tab {
  constructor(send, origin) { Object.assign(this, { send, origin }) }

  // Begins a new visit on another device. The page isn't open while the window changes, since about
  // one such resize in a thousand leaves headless Chromium's renderer asleep for good.
  async startOver({ width, height, pixelRatio = 1, isPhone = false, fontSize = 16, media = {}, code = "wood-7" }) {
    await this.send("Page.navigate", { url: "about:blank" })
    const commands = {
      "Storage.clearDataForOrigin": { origin: this.origin, storageTypes: "local_storage" },
      "Emulation.setDeviceMetricsOverride": { width, height, deviceScaleFactor: pixelRatio, mobile: isPhone },
      "Emulation.setTouchEmulationEnabled": { enabled: isPhone, maxTouchPoints: 5 },
      "Emulation.setEmulatedMedia": { features: Object.entries(media).map(([name, value]) => ({ name, value })) },
      "Page.navigate": { url: `${this.origin}/?colony=${code}` },
    }

    for (const [method, params] of Object.entries(commands)) await this.send(method, params)
    await this.find("canvas")
    await this.send("Page.setFontSizes", { fontSizes: { standard: fontSize } })
    await this.nextFrame()
  }

  // Runs a function in the page, where it sees nothing of this script but its arguments.
  async run(code, ...args) {
    const expression = `(${code})(...${JSON.stringify(args)})`
    const { result, exceptionDetails } =
      await this.send("Runtime.evaluate", { expression, awaitPromise: true, returnByValue: true })
    if (exceptionDetails) throw new Error(exceptionDetails.exception.description)
    return result.value
  }

  nextFrame() { return this.run(() => new Promise(requestAnimationFrame)) }

  // For a test that doesn't look at the sand, and would spend most of its time on it.
  stopDrawing() {
    return this.run(() => {
      for (const name of ["fill", "stroke", "drawImage"]) CanvasRenderingContext2D.prototype[name] = () => {}
    })
  }

  // Waits for an element that matches, and has this label if one is given. Scrolls to it, and
  // returns its middle.
  async find(selector, label) {
    const point = await eventually(() => this.run((selector, label) => {
      const element = [...document.querySelectorAll(selector)].find(it =>
        !it.disabled && (!label || (it.ariaLabel ?? it.textContent.trim()) == label))
      if (!element) return null
      element.scrollIntoView({ block: "nearest" })
      const box = element.getBoundingClientRect()
      const { offsetLeft, offsetTop } = visualViewport
      return { x: box.x + box.width / 2 - offsetLeft, y: box.y + box.height / 2 - offsetTop }
    }, selector, label))
    if (!point) throw new Error(`found no ${label ?? selector}`)
    return point
  }

  async clickAt(point) {
    for (const type of ["mousePressed", "mouseReleased"]) {
      await this.send("Input.dispatchMouseEvent", { type, button: "left", clickCount: 1, ...point })
    }

    await this.nextFrame()
  }

  async click(label, selector = "button, input, label") {
    await this.clickAt(await this.find(selector, label))
  }

  async type(label, text) {
    await this.click(label)
    await this.send("Input.insertText", { text })
  }

  // The red, green and blue that the screen shows at each of these points of the page. A picture is
  // slow to take, so it's no larger than it has to be.
  async colorsAt(points) {
    const [[x, width], [y, height]] = ["x", "y"].map(axis => {
      const places = points.map(point => Math.floor(point[axis]))
      return [Math.min(...places), Math.max(...places) - Math.min(...places) + 1]
    })

    const clip = { x, y, width, height, scale: 1 }
    const { data } = await this.send("Page.captureScreenshot", { clip, optimizeForSpeed: true })
    return this.run(async (png, points) => {
      const bytes = Uint8Array.from(atob(png), it => it.charCodeAt(0))
      const bitmap = await createImageBitmap(new Blob([bytes]))
      const canvas = new OffscreenCanvas(bitmap.width, bitmap.height)
      const pen = canvas.getContext("2d", { willReadFrequently: true })
      pen.drawImage(bitmap, 0, 0)
      return points.map(([x, y]) =>
        [...pen.getImageData(x * devicePixelRatio, y * devicePixelRatio, 1, 1).data].slice(0, 3))
    }, data, points.map(point => [point.x - x, point.y - y]))
  }
}

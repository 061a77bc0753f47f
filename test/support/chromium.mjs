// Drives the built page in Chromium, for what Stet's own page tests can't do.
import { spawn } from "node:child_process"
import { once } from "node:events"
import { mkdtempSync, readFileSync, rmSync } from "node:fs"
import { createServer } from "node:http"
import { tmpdir } from "node:os"
import { extname, join } from "node:path"

const contentTypes = { ".html": "text/html", ".js": "text/javascript", ".svg": "image/svg+xml" }
const buttonBits = { left: 1, right: 2, middle: 4, back: 8, forward: 16 }

// Runs each test on a first visit at 1366 by 650, and fails the script if any of them throws.
export async function runTests(tests) {
  const server = await serveSite()
  const browser = new Browser()
  for (const [title, test] of Object.entries(tests)) {
    const tab = await browser.openTab(`http://127.0.0.1:${server.address().port}/`)
    try {
      await test(tab)
    } catch (error) {
      console.error(`failed: "${title}"\n${error.message}\n`)
      process.exitCode = 1
    }

    await tab.close()
  }

  await browser.close()
  server.close()
}

async function serveSite() {
  const server = createServer((request, response) => {
    const path = join(process.env.SITE, request.url == "/" ? "index.html" : request.url)
    try {
      const body = readFileSync(path)
      response.writeHead(200, { "content-type": contentTypes[extname(path)] }).end(body)
    } catch {
      response.writeHead(404).end()
    }
  })

  await once(server.listen(0, "127.0.0.1"), "listening")
  return server
}

// This speaks Chromium's DevTools protocol over a pipe, so Chromium ends when the script does.
class Browser {
  #profile = mkdtempSync(join(tmpdir(), "snowflake-"))
  #waiting = new Map()
  #lastId = 0
  #process

  constructor() {
    const flags = ["--headless", "--remote-debugging-pipe", `--user-data-dir=${this.#profile}`]

    // These keep screenshots alike. Scroll bars are the browser's, and follow its theme.
    flags.push("--disable-partial-raster", "--hide-scrollbars")
    if (process.env.STET_NO_BROWSER_SANDBOX == "1") flags.push("--no-sandbox")
    this.#process = spawn(process.env.CHROME_PATH || process.env.CHROME || "chromium", flags, {
      stdio: ["ignore", "ignore", "ignore", "pipe", "pipe"],
    })

    let unread = ""
    this.#process.stdio[4].setEncoding("utf8").on("data", text => {
      const messages = (unread + text).split("\0")
      unread = messages.pop()
      for (const message of messages.map(JSON.parse)) this.#waiting.get(message.id)?.(message)
    })
  }

  async send(method, params = {}, sessionId) {
    const id = ++this.#lastId
    this.#process.stdio[3].write(JSON.stringify({ id, method, params, sessionId }) + "\0")
    const reply = await new Promise(resolve => this.#waiting.set(id, resolve))
    if (reply.error) throw new Error(`${method}: ${reply.error.message}`)
    return reply.result
  }

  async openTab(address) {
    const context = await this.send("Target.createBrowserContext")
    const target = await this.send("Target.createTarget", { url: "about:blank", ...context })
    const { sessionId } = await this.send("Target.attachToTarget", { ...target, flatten: true })
    const tab = new Tab(
      address,
      (method, params) => this.send(method, params, sessionId),
      () => this.send("Target.disposeBrowserContext", context),
    )

    await tab.resize(1366, 650)
    await tab.visit()
    return tab
  }

  async close() {
    this.send("Browser.close")
    await once(this.#process, "exit")
    rmSync(this.#profile, { recursive: true, force: true, maxRetries: 10 })
  }
}

class Tab {
  #place = { x: 0, y: 0 }
  #buttons = 0

  constructor(address, send, close) {
    Object.assign(this, { address, send, close })
  }

  // Calls a function in the page, and returns its result.
  async run(code, ...values) {
    const { result, exceptionDetails } = await this.send("Runtime.evaluate", {
      expression: `(${code})(...${JSON.stringify(values)})`,
      awaitPromise: true,
      returnByValue: true,
    })

    if (exceptionDetails) throw new Error(exceptionDetails.exception.description)
    return result.value
  }

  // A page that's being replaced can't answer, so an error only counts once the time is up.
  async waitUntil(condition, ...values) {
    for (const deadline = Date.now() + 20_000; Date.now() < deadline; ) {
      if (await this.run(condition, ...values).catch(() => false)) return
      await new Promise(resolve => setTimeout(resolve, 20))
    }

    throw new Error(`this never came true: ${condition}`)
  }

  nextFrame() {
    return this.run(() => new Promise(done => requestAnimationFrame(() => setTimeout(done))))
  }

  async visit() {
    await this.send("Page.navigate", { url: this.address })
    await this.waitUntil(() => document.querySelector("#bench") != null)
    await this.nextFrame()
  }

  resize(width, height) {
    const metrics = { width, height, deviceScaleFactor: 1, mobile: false }
    return this.send("Emulation.setDeviceMetricsOverride", metrics)
  }

  box(selector) {
    return this.run(it => document.querySelector(it).getBoundingClientRect().toJSON(), selector)
  }

  label(selector) {
    return this.run(it => document.querySelector(it).ariaLabel, selector)
  }

  async settle() {
    await this.nextFrame()
    await this.waitUntil(() => document.getAnimations().every(it => it.playState != "running"))
  }

  // A PNG, in base 64, of the whole screen or of one box.
  async screenshot(box) {
    await this.settle()
    return (await this.send("Page.captureScreenshot", { clip: box && { ...box, scale: 1 } })).data
  }

  // The red, green and blue of each pixel that the screen shows in a box.
  async colorsIn(box) {
    return this.run(async png => {
      const bytes = Uint8Array.from(atob(png), letter => letter.charCodeAt(0))
      const picture = await createImageBitmap(new Blob([bytes]))
      const pen = new OffscreenCanvas(picture.width, picture.height).getContext("2d")
      pen.drawImage(picture, 0, 0)
      const { data } = pen.getImageData(0, 0, picture.width, picture.height)
      return Array.from({ length: data.length / 4 }, (_, i) => [...data.slice(i * 4, i * 4 + 3)])
    }, await this.screenshot(box))
  }

  #mouse(type, fields) {
    const event = { type, ...this.#place, buttons: this.#buttons, ...fields }
    return this.send("Input.dispatchMouseEvent", event)
  }

  moveTo(place) {
    this.#place = place
    const button = Object.keys(buttonBits).find(name => this.#buttons & buttonBits[name])
    return this.#mouse("mouseMoved", { button })
  }

  down(button = "left") {
    this.#buttons |= buttonBits[button]
    return this.#mouse("mousePressed", { button, clickCount: 1 })
  }

  up(button = "left") {
    this.#buttons &= ~buttonBits[button]
    return this.#mouse("mouseReleased", { button, clickCount: 1 })
  }

  // With only one place, this is a click.
  async drag([first, ...rest], button = "left") {
    await this.moveTo(first)
    await this.down(button)
    for (const place of rest) await this.moveTo(place)
    await this.up(button)
  }

  // Clicks the button that has this label or text.
  async click(name, within = "body") {
    const place = await this.run((name, within) => {
      const button = [...document.querySelectorAll(`${within} button`)]
        .find(it => (it.ariaLabel ?? it.textContent) == name)
      const { x, y, width, height } = button.getBoundingClientRect()
      return { x: x + width / 2, y: y + height / 2 }
    }, name, within)

    await this.drag([place])
    await this.nextFrame()
  }

  // Where a place on the grid is drawn on the pad "seed" or "bench".
  async pixelOn(pad, q, r) {
    const { x, y, width, height } = await this.box(`.pad-${pad} canvas`)
    const [stepsAcross, middle] = pad == "seed" ? [4.5, 0] : [5.5, 1.5]
    const step = Math.min(width / stepsAcross, height / 3.964)
    return { x: x + width / 2 + (q + r / 2 - middle) * step, y: y + height / 2 - r * 0.866 * step }
  }
}

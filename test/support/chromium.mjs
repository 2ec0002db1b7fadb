// Plays the built page in a real Chromium, for what a page test can't do: kill the browser, freeze
// a tab, let windows save at the same moment, and read a color.
import { spawn } from "node:child_process"
import { existsSync, mkdtempSync, readFileSync, rmSync } from "node:fs"
import { createServer } from "node:http"
import { tmpdir } from "node:os"
import { extname, join } from "node:path"
import { setTimeout as sleep } from "node:timers/promises"

const types = { ".js": "text/javascript", ".css": "text/css", ".svg": "image/svg+xml" }

// Any address that the site doesn't have is a blank page.
const server = createServer((request, response) => {
  const file = join(process.env.SITE, request.url === "/" ? "index.html" : request.url)
  response.writeHead(200, { "content-type": types[extname(file)] ?? "text/html" })
  response.end(existsSync(file) ? readFileSync(file) : "<title>Elsewhere</title>")
})
await new Promise(resolve => server.listen(0, "127.0.0.1", resolve).unref())
const site = `http://127.0.0.1:${server.address().port}`

// Runs one case with nothing saved.
export async function test(title, steps) {
  const browser = new Browser()
  try {
    await steps(browser)
    console.log(`passed: ${title}`)
  } catch (error) {
    console.log(`FAILED: ${title}\n  ${error.message}`)
    process.exitCode = 1
  } finally {
    await browser.kill()
    rmSync(browser.profile, { recursive: true, force: true, maxRetries: 5 })
  }
}

// Waits for `read` to give the text, and fails if it never does.
export async function expect(read, text) {
  let found
  for (const end = Date.now() + 20_000; Date.now() < end; await sleep(25)) {
    found = await read().catch(error => error.message)
    if (found === text) return
  }

  throw new Error(`expected "${text}", but found "${found}"`)
}

class Browser {
  profile = mkdtempSync(join(tmpdir(), "fish-to-fowl-"))
  #child
  #replies = new Map()

  #start() {
    const program = process.env.CHROME_PATH || process.env.CHROME || "chromium"
    const flags = ["--headless", "--no-sandbox", "--remote-debugging-pipe", "--window-size=1280,900"]
    const stdio = ["ignore", "ignore", "ignore", "pipe", "pipe"]
    this.#child = spawn(program, [...flags, `--user-data-dir=${this.profile}`], { stdio, detached: true })
    let unread = ""
    this.#child.stdio[4].setEncoding("utf8").on("error", () => {}).on("data", text => {
      const messages = (unread + text).split("\0")
      unread = messages.pop()
      for (const message of messages.map(it => JSON.parse(it))) this.#replies.get(message.id)?.(message)
    })
  }

  // Ends all of its processes at once, as a force quit does. The next `open` starts it again.
  async kill() {
    if (!this.#child) return
    process.kill(-this.#child.pid, "SIGKILL")
    await new Promise(resolve => this.#child.on("close", resolve))
    this.#child = undefined
  }

  async send(method, params = {}, sessionId) {
    const id = this.#replies.size + 1
    const reply = new Promise(resolve => this.#replies.set(id, resolve))
    this.#child.stdio[3].write(`${JSON.stringify({ id, method, params, sessionId })}\0`)
    const silence = sleep(60_000, { error: { message: "no reply" } }, { ref: false })
    const { result, error } = await Promise.race([reply, silence])
    if (error) throw new Error(`${method}: ${error.message}`)
    return result
  }

  // Opens the page in a new window, and leaves the others on screen. `prepare` runs in the page
  // before its own script.
  async open({ prepare = () => {} } = {}) {
    if (!this.#child) this.#start()
    const { targetId } = await this.send("Target.createTarget", { url: "about:blank", newWindow: true })
    const { sessionId } = await this.send("Target.attachToTarget", { targetId, flatten: true })
    const tab = new Tab((method, params) => this.send(method, params, sessionId))
    await tab.send("Page.enable")
    await tab.send("Page.addScriptToEvaluateOnNewDocument", { source: `(${prepare})()` })
    await tab.visit("/")
    return tab
  }
}

class Tab {
  constructor(send) { this.send = send }

  // Calls a function in the page.
  async run(work, ...values) {
    const expression = `(${work})(...${JSON.stringify(values)})`
    const reply = await this.send("Runtime.evaluate", { expression, awaitPromise: true, returnByValue: true })
    if (reply.exceptionDetails) throw new Error(reply.exceptionDetails.exception.description)
    return reply.result.value
  }

  async visit(path) {
    await this.send("Page.navigate", { url: site + path })
    await expect(() => this.run(() => `${location.pathname} ${document.readyState}`), `${path} complete`)
  }

  texts(selector) {
    return this.run(css => [...document.querySelectorAll(css)].map(it => it.textContent.trim()).join(" | "), selector)
  }

  // The room and its medal, with the album's verdict if the floor is finished.
  standing() { return this.texts(".progress h2, .standing, .finale > .award, .verdict") }

  async click(selector, label = "") {
    const press = async (css, text) => {
      const target = [...document.querySelectorAll(css)].find(it => it.textContent.includes(text))
      if (!target || target.disabled) return `no ${css} ${text}`
      target.click()
      await new Promise(resolve => requestAnimationFrame(() => setTimeout(resolve)))
      return "a click"
    }

    await expect(() => this.run(press, selector, label), "a click")
  }

  flipOffer() { return this.click("[role=switch]") }

  async enter(room) {
    await this.click("button", "Floors")
    await this.click(`#room-${room}`)
  }

  async lay(row, column, word) {
    await this.click(`#tile-${row}-${column}`)
    await this.run(() => document.getElementById("word").focus())
    await this.send("Input.insertText", { text: word })
    await this.click("button", "Lay")
  }

  async finishDoorstep() {
    for (const [at, word] of "BACK BUCK DUCK BASK BUSK DUSK BASS BASK BUSK".split(" ").entries()) {
      const [row, column] = [Math.floor(at / 3), at % 3]
      if (await this.texts(`#tile-${row}-${column} .word`) === "") await this.lay(row, column, word)
    }
  }
}

// Serves the built site, and opens it in Chromium, for what a page test can't do.
import assert from "node:assert/strict"
import { spawn } from "node:child_process"
import { once } from "node:events"
import { mkdtempSync, readFile } from "node:fs"
import { rm } from "node:fs/promises"
import { createServer } from "node:http"
import { tmpdir } from "node:os"
import { join } from "node:path"
import { after, test } from "node:test"
import { setTimeout as sleep } from "node:timers/promises"

const { SITE, CHROME_PATH } = process.env

const server = createServer((request, response) => {
  const isScript = request.url.endsWith(".js")
  response.setHeader("content-type", isScript ? "text/javascript" : "text/html")
  readFile(join(SITE, isScript ? request.url : "index.html"), (_, bytes) => response.end(bytes))
}).listen(0, "127.0.0.1")

const profile = mkdtempSync(join(tmpdir(), "menu-"))
const browser = spawn(
  CHROME_PATH ?? "chromium",
  [
    "--headless",
    "--no-sandbox",
    "--remote-debugging-pipe",
    "--window-size=1400,900",
    `--user-data-dir=${profile}`,
  ],
  { stdio: ["ignore", "ignore", "ignore", "pipe", "pipe"], signal: AbortSignal.timeout(120_000) },
)
const closed = once(browser, "close")

after(async () => {
  server.close()
  browser.kill()
  await closed

  // Chromium's helpers may still be writing. Unlike rmSync, rm lists a folder again at each try.
  await rm(profile, { recursive: true, force: true, maxRetries: 10 })
})

// Chromium's debugging protocol is JSON messages, each ended by a zero byte.
const waiting = []
let unread = ""
browser.stdio[4].setEncoding("utf8").on("data", (text) => {
  const messages = (unread + text).split("\0")
  unread = messages.pop()
  for (const message of messages.map((it) => JSON.parse(it))) waiting[message.id]?.(message)
})

async function send(method, params, sessionId) {
  browser.stdio[3].write(JSON.stringify({ id: waiting.length, method, params, sessionId }) + "\0")
  const { result, error } = await Promise.race([
    new Promise((resolve) => waiting.push(resolve)),
    closed.then(() => ({ error: new Error("Chromium has closed") })),
  ])
  assert.ifError(error)
  return result
}

// Each check gets a page with storage of its own, so it starts from the sample with nothing to undo.
export function check(title, steps) {
  test(title, async () => {
    const { browserContextId } = await send("Target.createBrowserContext")
    try {
      const { targetId } = await send("Target.createTarget", { url: "about:blank", browserContextId })
      const { sessionId } = await send("Target.attachToTarget", { targetId, flatten: true })
      const page = new Page(sessionId)
      await page.send("Page.navigate", { url: `http://127.0.0.1:${server.address().port}/` })
      await page.waitForCount(".leaf", 1)
      await steps(page)
    } finally {
      await send("Target.disposeBrowserContext", { browserContextId })
    }
  })
}

class Page {
  constructor(sessionId) {
    this.sessionId = sessionId
  }

  send(method, params) {
    return send(method, params, this.sessionId)
  }

  async evaluate(expression) {
    const { result } = await this.send("Runtime.evaluate", { expression, returnByValue: true })
    return result.value
  }

  async waitFor(expression) {
    const deadline = Date.now() + 30_000
    while (!(await this.evaluate(expression))) {
      assert(Date.now() < deadline, `This never came true: ${expression}`)
      await sleep(50)
    }
  }

  waitForCount(selector, count) {
    return this.waitFor(`document.querySelectorAll("${selector}").length == ${count}`)
  }

  waitForText(selector, text) {
    return this.waitFor(`document.querySelector("${selector}")?.textContent == "${text}"`)
  }

  async afterDrawing() {
    const expression = "new Promise((done) => requestAnimationFrame(() => requestAnimationFrame(done)))"
    await this.send("Runtime.evaluate", { expression, awaitPromise: true })
  }

  count(selector) {
    return this.evaluate(`document.querySelectorAll("${selector}").length`)
  }

  // The printout's text of one kind, such as "name" or "price".
  printed(role) {
    return this.evaluate(`[...document.querySelectorAll(".leaf [data-role=${role}]")].map((it) => it.textContent)`)
  }

  async click(selector) {
    await this.waitForCount(`${selector}:enabled`, 1)
    await this.evaluate(`document.querySelector("${selector}").click()`)
  }

  clickLabel(label) {
    return this.click(`[aria-label='${label}']`)
  }

  async clickButton(text) {
    const button = `[...document.querySelectorAll("button:enabled")].find((it) => it.textContent == "${text}")`
    await this.waitFor(`${button} != null`)
    await this.evaluate(`${button}.click()`)
  }

  // Chooses the tab whose text begins so, such as "Dinner" or "Shelf".
  async show(name) {
    await this.evaluate(`[...document.querySelectorAll("[role=tab]")].find((it) => it.textContent.startsWith("${name}")).click()`)
    await this.afterDrawing()
  }

  async openFile(menu) {
    await this.evaluate(`{
      const chosen = new DataTransfer(), field = document.querySelector("input[type=file]")
      chosen.items.add(new File([${JSON.stringify(JSON.stringify(menu))}], "menu.json"))
      field.files = chosen.files
      field.dispatchEvent(new Event("change", { bubbles: true }))
    }`)
    await this.waitForText("[data-role=title]", menu.title)
  }
}

#!/usr/bin/env node
// Opens the built site in Chromium and prints it to a PDF, which a page test can't do. It checks
// that each page takes one sheet of the right size, for the sample and for a menu of 200 dishes.
// It also prices 200 dishes by edition, chooses their sizes in set meals, gives them the longest
// words, and puts dishes back from a shelf of 2,000. Nor can a page test choose Undo from the
// browser's own menu, as this does.
import assert from "node:assert/strict"
import { spawn } from "node:child_process"
import { once } from "node:events"
import { mkdtempSync, readFile } from "node:fs"
import { rm } from "node:fs/promises"
import { createServer } from "node:http"
import { tmpdir } from "node:os"
import { join } from "node:path"
import { setTimeout as sleep } from "node:timers/promises"

const { SITE, CHROME_PATH } = process.env

const server = createServer((request, response) => {
  const isScript = request.url.endsWith(".js")
  response.setHeader("content-type", isScript ? "text/javascript" : "text/html")
  readFile(join(SITE, isScript ? request.url : "index.html"), (_, bytes) => response.end(bytes))
}).listen(0, "127.0.0.1")

const profile = mkdtempSync(join(tmpdir(), "menu-"))
const browser = spawn(
  CHROME_PATH ?? "chromium",
  [
    "--headless",
    "--no-sandbox",
    "--remote-debugging-pipe",
    "--window-size=1400,900",
    `--user-data-dir=${profile}`,
  ],
  { stdio: ["ignore", "ignore", "ignore", "pipe", "pipe"], signal: AbortSignal.timeout(120_000) },
)

// Chromium's debugging protocol is JSON messages, each ended by a zero byte.
const waiting = []
let unread = "", sessionId
browser.stdio[4].setEncoding("utf8").on("data", (text) => {
  const messages = (unread + text).split("\0")
  unread = messages.pop()
  for (const message of messages.map((it) => JSON.parse(it))) waiting[message.id]?.(message)
})

async function send(method, params) {
  browser.stdio[3].write(JSON.stringify({ id: waiting.length, method, params, sessionId }) + "\0")
  const { result, error } = await new Promise((resolve) => waiting.push(resolve))
  assert.ifError(error)
  return result
}

async function evaluate(expression) {
  const { result } = await send("Runtime.evaluate", { expression, returnByValue: true })
  return result.value
}

async function waitFor(expression) {
  const deadline = Date.now() + 30_000
  while (!(await evaluate(expression))) {
    assert(Date.now() < deadline, `This never came true: ${expression}`)
    await sleep(50)
  }
}

async function click(selector) {
  await waitFor(`document.querySelector("${selector}:enabled") != null`)
  await evaluate(`document.querySelector("${selector}").click()`)
}

async function afterDrawing() {
  const expression = "new Promise((done) => requestAnimationFrame(() => requestAnimationFrame(done)))"
  await send("Runtime.evaluate", { expression, awaitPromise: true })
}

async function openFile(menu) {
  await evaluate(`{
    const chosen = new DataTransfer(), field = document.querySelector("input[type=file]")
    chosen.items.add(new File([${JSON.stringify(JSON.stringify(menu))}], "menu.json"))
    field.files = chosen.files
    field.dispatchEvent(new Event("change", { bubbles: true }))
  }`)
  await waitFor(`document.querySelector("[data-role=title]").textContent == "${menu.title}"`)
}

// The size of each printed sheet, in inches.
async function printedSheets() {
  const { data } = await send("Page.printToPDF", { preferCSSPageSize: true })
  const boxes = Buffer.from(data, "base64").toString("latin1").matchAll(/MediaBox \[0 0 (.+?) (.+?)\]/g)
  return [...boxes].map((box) => box.slice(1).map((points) => (points / 72).toFixed(1)).join("x"))
}

function largeMenu(paper) {
  const dish = (id) => ({
    id,
    name: `Dish number ${id}`,
    description: "Slowly cooked with herbs, ".repeat(id % 4),
    prices: [{ size: "Cup", amount: "5" }, { size: "Bowl", amount: "8.5" }],
  })
  const course = (id) => ({
    id,
    name: `Course ${id}`,
    blocks: Array.from({ length: 10 }, (_, at) => dish(100 + id * 10 + at)),
  })
  const courses = Array.from({ length: 20 }, (_, id) => course(id))
  return { title: paper, courses, setups: [["lunch", { paper }]], next_id: 1000 }
}

// Every dish has four sizes, one of them at the longest price that can be typed.
function pricedByEdition(menu) {
  const prices = [
    { size: "Cup", amount: "5", editions: ["lunch", "takeout"] },
    { size: "Mug", own: [["dinner", "7.1"]] },
    { size: "Bowl", amount: "8.5", own: [["takeout", "9"]] },
    { size: "Vat", amount: "9999999999999999" },
  ]
  for (const course of menu.courses) for (const dish of course.blocks) dish.prices = prices
  const setups = [["dinner", { markup: 100 }], ["takeout", { markup: 1, step: "whole" }]]
  return { ...menu, setups }
}

// Each course gets a set meal that has all ten of its dishes in a bowl, two to a part.
function withSetMeals(menu) {
  for (const course of menu.courses) {
    const picks = course.blocks.map((dish) => ({ dish: dish.id, size: { row: 1 } }))
    const kind = { set_meal: Array.from({ length: 5 }, (_, at) => picks.slice(2 * at, 2 * at + 2)) }
    course.blocks.push({ stet_version: 2, id: 500 + course.id, kind, name: "Feast", prices: [{ amount: "30" }] })
  }
  return menu
}

// Every name and description is one word, as long as its field allows.
function withLongestWords(menu) {
  for (const dish of menu.courses.flatMap((course) => course.blocks)) {
    Object.assign(dish, { name: "N".repeat(100), description: "d".repeat(600) })
  }
  return menu
}

// As an older version would have saved it, after the first course's top dish went 2,000 times.
function withLargeShelf(menu) {
  const course = { ...menu.courses[0], blocks: [] }
  const shelved = (id) => ({ block: { id, name: `Special ${id}` }, course, position: 0 })
  const shelf = Array.from({ length: 2000 }, (_, age) => shelved(2999 - age))
  return { ...menu, shelf, next_id: 3000 }
}

const inches = {
  letter: "8.5x11.0",
  letter_wide: "11.0x8.5",
  half_letter: "5.5x8.5",
  legal: "8.5x14.0",
  a4: "8.3x11.7",
  a4_wide: "11.7x8.3",
  a5: "5.8x8.3",
}

const showTab = (index) => evaluate(`document.querySelectorAll(".preview [role=tab]")[${index}].click()`)
const pageCount = `document.querySelectorAll(".leaf").length`

try {
  const { targetId } = await send("Target.createTarget", { url: "about:blank" })
  sessionId = (await send("Target.attachToTarget", { targetId, flatten: true })).sessionId
  await send("Page.navigate", { url: `http://127.0.0.1:${server.address().port}/` })
  await waitFor(`${pageCount} == 1`)
  await showTab(3)
  await waitFor(`${pageCount} == 3`)
  assert.deepEqual(await printedSheets(), [inches.letter, inches.letter, inches.letter_wide])

  // With a flag, Print asks first. Its question has to have gone when the browser is told to print.
  await evaluate(`window.dialogsAtPrint = []`)
  await evaluate(`window.print = () => dialogsAtPrint.push(document.querySelectorAll("dialog").length)`)
  await click("[aria-label='Remove Grilled Cheese']")
  await click("header .primary")
  await click("dialog button:not(.primary)")
  await waitFor(`document.querySelector("dialog") == null`)
  await afterDrawing()
  assert.deepEqual(await evaluate("dialogsAtPrint"), [])
  await click("header .primary")
  await click("dialog .primary")
  await waitFor(`dialogsAtPrint.length > 0`)
  assert.deepEqual(await evaluate("dialogsAtPrint"), [0])
  await click("[aria-label=Undo]")

  // The browser's own record of typing knows nothing of the Undo button, and would make this 1010.
  await showTab(0)
  await click("#edit-41")
  await click("[aria-label='Price 1']")
  const priceField = `document.querySelector("[aria-label='Price 1']")`
  const editCommand = (name) => send("Input.dispatchKeyEvent", { type: "rawKeyDown", commands: [name] })
  await evaluate(`${priceField}.focus(), ${priceField}.select()`)
  await editCommand("deleteBackward")
  await waitFor(`${priceField}.value == ""`)
  await click("[aria-label=Undo]")
  await waitFor(`${priceField}.value == "10"`)
  await editCommand("undo")
  await afterDrawing()
  assert.equal(await evaluate(`${priceField}.value`), "10")
  await click("#edit-41")

  for (const [paper, size] of Object.entries(inches)) {
    await openFile(largeMenu(paper))
    assert.equal(await evaluate(`document.querySelectorAll(".leaf [data-block]").length`), 200)
    assert.deepEqual(await printedSheets(), Array(await evaluate(pageCount)).fill(size))
    await click("[aria-label=Undo]")
  }

  await openFile(pricedByEdition(largeMenu("by edition")))
  for (const [tab, row] of [
    [2, "6.00 9.00 10099999999999999.00"],
    [1, "7.10 17.00 19999999999999998.00"],
    [0, "5.00 8.50 9999999999999999.00"],
  ]) {
    await showTab(tab)
    await afterDrawing()
    const prices = await evaluate(`[...document.querySelectorAll(".leaf [data-role=price]")].map((it) => it.textContent)`)
    assert.deepEqual(prices, Array(200).fill(row.split(" ")).flat())
  }
  await click("[aria-label=Undo]")

  await openFile(withSetMeals(largeMenu("a4")))
  await click("#edit-100")
  await click("[aria-label='Remove size 1']")
  await click("#edit-500")
  await waitFor(`document.querySelectorAll(".size select").length == 10`)
  await evaluate(`{
    const field = document.querySelector("[aria-label='Size of Dish number 101 in part 1']")
    field.value = "Cup"
    field.dispatchEvent(new Event("change", { bubbles: true }))
  }`)
  await afterDrawing()
  const included = await evaluate(`[...document.querySelectorAll(".leaf [data-role=included]")].map((it) => it.textContent)`)
  assert.deepEqual(included, Array.from({ length: 200 }, (_, at) => `Dish number ${100 + at} (${at == 1 ? "Cup" : "Bowl"})`))
  for (let step = 0; step < 3; step++) await click("[aria-label=Undo]")

  await openFile(withLongestWords(largeMenu("legal")))
  await waitFor(`document.querySelector(".preview .count")?.textContent == "400 flags"`)
  const names = await evaluate(`[...document.querySelectorAll(".leaf [data-role=name]")].map((it) => it.textContent)`)
  assert.equal(names.join(""), "N".repeat(200 * 100))
  await click("[aria-label=Undo]")

  await openFile(withLargeShelf(largeMenu("letter")))
  await click(".sections [role=tab]:last-of-type")
  for (const id of [2000, 1000, 2999]) {
    await click(`[aria-label='Put back Special ${id}']`)
    await waitFor(`document.querySelector(".leaf [data-block='${id}']") != null`)
  }
  const ids = await evaluate(`[...document.querySelectorAll(".leaf [data-block]")].map((it) => it.dataset.block)`)
  assert.deepEqual(ids.slice(0, 4), ["1000", "2000", "2999", "100"])
} finally {
  server.close()
  browser.kill()
  await once(browser, "close")

  // Chromium's helpers may still be writing. Unlike rmSync, rm lists a folder again at each try.
  await rm(profile, { recursive: true, force: true, maxRetries: 10 })
}

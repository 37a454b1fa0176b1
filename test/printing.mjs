#!/usr/bin/env node
// Prints the built site to PDF, and checks that each page takes one sheet of the right size.
import assert from "node:assert/strict"
import { check } from "./support/chromium.mjs"
import { largeMenu } from "./support/menus.mjs"

const inches = {
  letter: "8.5x11.0",
  letter_wide: "11.0x8.5",
  half_letter: "5.5x8.5",
  legal: "8.5x14.0",
  a4: "8.3x11.7",
  a4_wide: "11.7x8.3",
  a5: "5.8x8.3",
}

// The size of each printed sheet, in inches.
async function printedSheets(page) {
  const { data } = await page.send("Page.printToPDF", { preferCSSPageSize: true })
  const boxes = Buffer.from(data, "base64").toString("latin1").matchAll(/MediaBox \[0 0 (.+?) (.+?)\]/g)
  return [...boxes].map((box) => box.slice(1).map((points) => (points / 72).toFixed(1)).join("x"))
}

check("the sample's three editions print together, each on its own paper", async (page) => {
  await page.show("All three")
  await page.waitForCount(".leaf", 3)
  assert.deepEqual(await printedSheets(page), [inches.letter, inches.letter, inches.letter_wide])
})

for (const [paper, size] of Object.entries(inches)) {
  check(`200 dishes take one sheet of ${paper} for each page`, async (page) => {
    await page.openFile(largeMenu(paper))
    assert.equal(await page.count(".leaf [data-block]"), 200)
    assert.deepEqual(await printedSheets(page), Array(await page.count(".leaf")).fill(size))
  })
}

check("with a flag, Print prints only once it's told to, and its question has gone", async (page) => {
  await page.evaluate(`window.dialogsAtPrint = []`)
  await page.evaluate(`window.print = () => dialogsAtPrint.push(document.querySelectorAll("dialog").length)`)
  await page.clickLabel("Remove Grilled Cheese")
  await page.clickButton("Print")
  await page.clickButton("Cancel")
  await page.waitForCount("dialog", 0)
  await page.afterDrawing()
  assert.deepEqual(await page.evaluate("dialogsAtPrint"), [])
  await page.clickButton("Print")
  await page.clickButton("Print anyway")
  await page.waitFor(`dialogsAtPrint.length > 0`)
  assert.deepEqual(await page.evaluate("dialogsAtPrint"), [0])
})

#!/usr/bin/env node
// Chooses Undo from the browser's own menu.
import assert from "node:assert/strict"
import { check } from "./support/chromium.mjs"

// The browser's own record of typing knows nothing of the Undo button, and would make this 1010.
check("the browser's Undo doesn't replay typing that the Undo button took back", async (page) => {
  const field = `document.querySelector("[aria-label='Price 1']")`
  const command = (name) => page.send("Input.dispatchKeyEvent", { type: "rawKeyDown", commands: [name] })
  await page.clickLabel("Edit Grilled Cheese")
  await page.clickLabel("Price 1")
  await page.evaluate(`${field}.focus(), ${field}.select()`)
  await command("deleteBackward")
  await page.waitFor(`${field}.value == ""`)
  await page.clickLabel("Undo")
  await page.waitFor(`${field}.value == "10"`)
  await command("undo")
  await page.afterDrawing()
  assert.equal(await page.evaluate(`${field}.value`), "10")
})

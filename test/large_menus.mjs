#!/usr/bin/env node
// Runs the largest menus through the built site.
import assert from "node:assert/strict"
import { check } from "./support/chromium.mjs"
import { largeMenu, pricedByEdition, withLargeShelf, withLongestWords, withSetMeals } from "./support/menus.mjs"

check("200 dishes have each edition's own prices, markup and sizes", async (page) => {
  await page.openFile(pricedByEdition(largeMenu("letter")))
  for (const [edition, row] of [
    ["Takeout", "6.00 9.00 10099999999999999.00"],
    ["Dinner", "7.10 17.00 19999999999999998.00"],
    ["Lunch", "5.00 8.50 9999999999999999.00"],
  ]) {
    await page.show(edition)
    assert.deepEqual(await page.printed("price"), Array(200).fill(row.split(" ")).flat())
  }
})

// Removes the first dish's Cup, which moves its Bowl up a row, and chooses Cup for the second.
async function changeSizes(page) {
  await page.clickLabel("Edit Dish number 100")
  await page.clickLabel("Remove size 1")
  await page.click(".course:first-of-type [aria-label='Edit Feast']")
  await page.waitForCount(".size select", 10)
  await page.evaluate(`{
    const field = document.querySelector("[aria-label='Size of Dish number 101 in part 1']")
    field.value = "Cup"
    field.dispatchEvent(new Event("change", { bubbles: true }))
  }`)
  await page.afterDrawing()
}

check("200 dishes keep their sizes in set meals, as one size is removed and another chosen", async (page) => {
  await page.openFile(withSetMeals(largeMenu("a4")))
  await changeSizes(page)
  const expected = Array.from({ length: 200 }, (_, at) => `Dish number ${100 + at} (${at == 1 ? "Cup" : "Bowl"})`)
  assert.deepEqual(await page.printed("included"), expected)
})

check("opening 200 dishes is one step of Undo, and so is each change to their sizes", async (page) => {
  const sample = await page.printed("name")
  await page.openFile(withSetMeals(largeMenu("a4")))
  await changeSizes(page)
  for (let step = 0; step < 3; step++) await page.clickLabel("Undo")
  await page.waitForCount("[aria-label=Undo]:disabled", 1)
  assert.deepEqual(await page.printed("name"), sample)
})

check("200 dishes with the longest words are all flagged, and their names lose no letter", async (page) => {
  await page.openFile(withLongestWords(largeMenu("legal")))
  await page.waitForText(".preview .count", "400 flags")
  assert.equal((await page.printed("name")).join(""), "N".repeat(200 * 100))
})

check("dishes go back to their places from an older shelf of 2,000", async (page) => {
  await page.openFile(withLargeShelf(largeMenu("letter")))
  await page.show("Shelf")
  for (const id of [2000, 1000, 2999]) {
    await page.clickLabel(`Put back Special ${id}`)
    await page.waitForCount(`.leaf [data-block='${id}']`, 1)
  }
  const names = await page.printed("name")
  assert.deepEqual(names.slice(0, 4), ["Special 1000", "Special 2000", "Special 2999", "Dish number 100"])
})

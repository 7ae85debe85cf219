#!/usr/bin/env node
// If the paints don't come, the page says so and keeps trying, and no painting leaves without them.
import assert from "node:assert"
import { cut, visit } from "./support/visit.mjs"

const notice = "The paints haven't arrived."
const isPage = path => /^\/(index\.html|assets\/main-)/.test(path)
const withoutPaints = path => isPage(path) ? null : cut

await visit("the paints come late", withoutPaints, async (page, host) => {
  await page.until("it says so", () => page.shows(notice))
  await page.press("Pause")
  assert(!await page.shows("Something went wrong."))
  host.faultFor = () => null
  await page.until("the notice goes", async () => !await page.shows(notice), 10)
  await page.until("the drips so far are painted", () => page.hasDrips("#wash"), 10)
})

await visit("the receipt waits for the paints", withoutPaints, async (page, host) => {
  const noticeNow = () =>
    page.run(() => [...document.querySelectorAll(".late > *")].map(line => line.innerText))

  await page.until("it says so", () => page.shows(notice))
  await page.press("Hand it back", "Hand it over")
  await page.until("he watches", () => page.shows("I am watching."))
  assert.deepEqual(await noticeNow(), [notice])
  await page.until("he has watched", async () => !await page.shows("I am watching."))
  assert.deepEqual(await noticeNow(), [notice, "The receipt is waiting for them."])
  assert(await page.run(() => document.querySelector(".slip") === null))
  host.faultFor = () => null
  await page.until("the notice goes", async () => !await page.shows(notice), 10)
  await page.until("it's entered", () => page.shows("Entered in the daybook."))
})

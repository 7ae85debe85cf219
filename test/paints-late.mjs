#!/usr/bin/env node
// If the paints don't come, the page says so and keeps trying, and no painting leaves without them.
import assert from "node:assert"
import { cut, visit } from "./support/visit.mjs"

const notice = "The paints haven't arrived."
const isPage = path => /^\/(index\.html|assets\/main-)/.test(path)

await visit("the paints come late", path => isPage(path) ? null : cut, async (page, host) => {
  await page.until("it says so", () => page.shows(notice))
  await page.press("Pause")
  assert(!await page.shows("Something went wrong."))
  host.faultFor = () => null
  await page.until("the notice goes", async () => !await page.shows(notice), 10)
  await page.until("the drips so far are painted", () => page.hasDrips("#wash"), 10)
})

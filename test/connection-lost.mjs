#!/usr/bin/env node
// Once the page has begun to paint, it needs no connection.
import assert from "node:assert"
import { cut, visit } from "./support/visit.mjs"

await visit("every sheet is painted, though the connection is lost", () => null, async (page, host) => {
  const drips = () => page.until("the drips are painted", () => page.hasDrips("#wash"))
  const clean = () => page.until("the sheet is clean", async () => !await page.hasDrips("#wash"))
  const handBack = async () => {
    await page.press("Hand it back", "Hand it over")
    await page.until("it's entered", () => page.shows("Entered in the daybook."))
    assert(await page.hasDrips(".slip img"), "the entry's painting has no stains")
  }

  await drips()
  const requestsToPaint = host.requests.length
  await handBack()
  host.faultFor = () => cut
  await page.press("Close")
  await page.until("the second saucepan comes", () => page.shows("5 leaks"))
  await drips()
  await page.press("Pause", "Fresh paper", "Change the paper")
  await clean()
  await page.press("Carry on")
  await drips()
  await page.press("Pause", "Fresh paper", "Change the paper")
  await clean()
  await page.press("Next saucepan", "Bring it in")
  await drips()
  await handBack()

  // Nothing else asks for anything either, whether or not the page would get over a refusal.
  await page.press("Download the painting", "Close", "Hang a pan", "Take down", "Ring for lunch")
  await page.press("Keep the painting", "Download", "Close")
  await page.press("Daybook", "Saucepan No. 1", "Download the painting", "Tear out", "Tear it out")
  await page.press("Close")
  assert.deepEqual(host.requests.slice(requestsToPaint).filter(path => path !== "/icon.svg"), [])
})

#!/usr/bin/env node
// However any file fails that the page asks for once it has loaded, the page tries again, and no
// painting leaves without each stain that fell meanwhile.
import assert from "node:assert"
import { readdir } from "node:fs/promises"
import { setTimeout as sleep } from "node:timers/promises"
import { cut, visit } from "./support/visit.mjs"

const notice = "The paints haven't arrived."
const files = (await readdir(`${process.env.SITE}/assets`)).filter(name => !name.startsWith("main-"))
const faults = {
  "is cut off": cut,
  "is refused": response => response.writeHead(503).end(),
  "stops halfway": response => {
    response.writeHead(200, { "Content-Length": 1000 })
    response.write(" ", () => cut(response))
  },
  "is a hotel's sign-in page": response => {
    response.writeHead(200, { "Content-Type": "text/html" }).end("<p>Welcome")
  },
}

const countEntries = () => new Promise(async resolve => {
  const [{ name }] = await indexedDB.databases()
  indexedDB.open(name).onsuccess = ({ target: { result: database } }) => {
    const [store] = database.objectStoreNames
    database.transaction(store).objectStore(store).count().onsuccess =
      ({ target }) => resolve(target.result)
  }
})

assert(files.length > 0)
for (const file of files) {
  const only = fault => path => path.endsWith(file) ? fault : null
  const stalled = []
  const stall = response => stalled.push(response)
  await visit(`${file} fails in every way`, only(stall), async (page, host) => {
    const [onOldSheet, onThisSheet] = [{ x: 850, y: 60 }, { x: 750, y: 100 }]
    await page.until("it says so", () => page.shows(notice))
    await page.dabBlue(onOldSheet)
    await page.press("Fresh paper", "Change the paper")
    await page.dabBlue(onThisSheet)
    assert(await page.run(() => document.querySelector("button.keep").disabled))
    await page.press("Hand it back", "Hand it over")
    for (const [how, fault] of Object.entries(faults)) {
      const asked = host.requests.length
      host.faultFor = only(fault)
      stalled.splice(0).forEach(cut)
      await page.until(`it ${how}`, () => host.requests.slice(asked).some(path => path.endsWith(file)))
      assert(await page.shows(notice))
    }

    await page.until("he has watched", async () => !await page.shows("I am watching."))
    await sleep(3000)
    assert(!await page.shows("Download") && await page.run(countEntries) === 0)

    host.faultFor = () => null
    await page.until("the notice goes", async () => !await page.shows(notice), 10)
    await page.until("it's entered", () => page.shows("Entered in the daybook."))
    assert.equal(await page.run(countEntries), 1)
    assert(await page.hasDrips(".slip img") && await page.isBlueAt(".slip img", onThisSheet))
    assert(!await page.isBlueAt(".slip img", onOldSheet))
  })
}

// Opens the built site in Chromium, through a server whose connection can be cut. A page test can't
// do this, since it has no real workers, and so never fetches the paints.
import { spawn } from "node:child_process"
import { once } from "node:events"
import { mkdtemp, readFile, rm } from "node:fs/promises"
import { createServer } from "node:http"
import { tmpdir } from "node:os"
import { extname, join } from "node:path"
import { setTimeout as sleep } from "node:timers/promises"

const types = {
  ".html": "text/html",
  ".js": "text/javascript",
  ".svg": "image/svg+xml",
  ".wasm": "application/wasm",
}

export const cut = response => response.destroy()

// `host.faultFor` gives what to do in place of answering a request, or nothing.
async function serve(host) {
  const server = createServer(async (request, response) => {
    const path = request.url === "/" ? "/index.html" : request.url
    host.requests.push(path)
    const fault = host.faultFor(path)
    if (fault) return fault(response)
    const body = await readFile(join(process.env.SITE, path)).catch(() => null)
    if (!body) return response.writeHead(404).end()
    response.writeHead(200, { "Content-Type": types[extname(path)], "Cache-Control": "no-cache" })
    response.end(body)
  })
  await once(server.listen(0, "127.0.0.1"), "listening")
  return server
}

// Returns a function that sends one command of the DevTools protocol, and waits for its answer.
function talkTo(chromium) {
  const waiting = new Map()
  let unread = "", lastId = 0
  chromium.stdio[4].setEncoding("utf8").on("data", text => {
    const messages = (unread + text).split("\0")
    unread = messages.pop()
    for (const message of messages.map(JSON.parse)) waiting.get(message.id)?.(message)
  })
  return async (method, params, sessionId) => {
    const id = ++lastId
    chromium.stdio[3].write(JSON.stringify({ id, method, params, sessionId }) + "\0")
    const { result, error } = await new Promise(resolve => waiting.set(id, resolve))
    if (error) throw new Error(`${method}: ${error.message}`)
    return result
  }
}

function pageOf(send) {
  const page = {
    // Calls a function in the page.
    async run(code, ...args) {
      const expression = `(${code})(...${JSON.stringify(args)})`
      const answer =
        await send("Runtime.evaluate", { expression, awaitPromise: true, returnByValue: true })
      if (answer.exceptionDetails) throw new Error(answer.exceptionDetails.exception.description)
      return answer.result.value
    },

    shows: text => page.run(text => document.body?.innerText.includes(text), text),

    async until(what, condition, seconds = 60) {
      const deadline = Date.now() + seconds * 1000
      while (!await condition()) {
        if (await page.shows("Something went wrong.")) throw new Error(`a panic, before ${what}`)
        if (Date.now() > deadline) throw new Error(`waited ${seconds} s in vain until ${what}`)
        await sleep(100)
      }
    },

    // Presses each button once it's there and enabled. A dialog covers the rest of the page.
    async press(...labels) {
      for (const label of labels) {
        await page.until(`"${label}" can be pressed`, () => page.run(label => {
          const top = [...document.querySelectorAll("dialog[open]")].at(-1) ?? document
          const button = [...top.querySelectorAll("button:enabled")]
            .find(button => button.innerText.includes(label))
          button?.click()
          return button !== undefined
        }, label))
      }
    },

    // Dabs blue cabbage at a point of the sheet, and lets a whole frame pass.
    async dabBlue({ x, y }) {
      await page.press("Cabbage")
      const box =
        await page.run(() => document.querySelector("#scene").getBoundingClientRect().toJSON())
      const at = { x: box.x + x * box.width / 900, y: box.y + y * box.width / 900 }
      await Promise.all(["mousePressed", "mouseReleased"].map(type =>
        send("Input.dispatchMouseEvent", { type, ...at, button: "left", clickCount: 1 })))
      for (let frame = 0; frame < 2; frame++) await page.run(() => new Promise(requestAnimationFrame))
    },

    // Reads the wash, or a print of it, as 90 by 90 pixels of the sheet.
    pixelsOf: selector => page.run(async selector => {
      const picture = document.querySelector(selector)
      if (!picture) return []
      await picture.decode?.()
      const part = picture.id === "wash" ? [0, 0, 540, 540] : [100, 100, 1800, 1800]
      const pen = new OffscreenCanvas(90, 90).getContext("2d")
      pen.drawImage(picture, ...part, 0, 0, 90, 90)
      const { data } = pen.getImageData(0, 0, 90, 90)
      return Array.from({ length: 90 * 90 }, (_, at) => [...data.subarray(at * 4, at * 4 + 4)])
    }, selector),

    // Bare paper is light, even with its grain, and an unpainted canvas is clear.
    async hasDrips(selector) {
      const pixels = await page.pixelsOf(selector)
      return pixels.filter(([, green, , alpha]) => alpha > 0 && green < 190).length > 40
    },

    async isBlueAt(selector, { x, y }) {
      const [red, , blue] = (await page.pixelsOf(selector))[y / 10 * 90 + x / 10]
      return blue > red + 20
    },
  }
  return page
}

export async function visit(name, faultFor, steps) {
  const host = { faultFor, requests: [] }
  const server = await serve(host)
  const profile = await mkdtemp(join(tmpdir(), "tinker-"))
  const chromium = spawn(
    process.env.CHROME_PATH ?? process.env.CHROME ?? "chromium",
    ["--headless", "--no-sandbox", "--remote-debugging-pipe", `--user-data-dir=${profile}`],
    { stdio: ["ignore", "ignore", "ignore", "pipe", "pipe"] },
  )
  const ended = once(chromium, "exit")
  try {
    const command = talkTo(chromium)
    const { targetId } = await command("Target.createTarget", { url: "about:blank" })
    const { sessionId } = await command("Target.attachToTarget", { targetId, flatten: true })
    const send = (method, params) => command(method, params, sessionId)
    await command("Browser.setDownloadBehavior", { behavior: "deny" })
    await send("Emulation.setDeviceMetricsOverride",
      { width: 1280, height: 800, deviceScaleFactor: 1, mobile: false })
    await send("Page.navigate", { url: `http://127.0.0.1:${server.address().port}/` })
    const page = pageOf(send)
    await steps(page, host)
    if (await page.shows("Something went wrong.")) throw new Error("a panic")
    console.log(`ok: ${name}`)
  } catch (error) {
    console.error(`FAILED: ${name}: ${error.message}`)
    process.exitCode = 1
  } finally {
    chromium.kill()
    await ended
    server.closeAllConnections()
    server.close()
    await rm(profile, { recursive: true, force: true, maxRetries: 10 })
  }
}

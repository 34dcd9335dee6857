#!/usr/bin/env node
// Looks at the pixels that Chromium paints for the built site, which a page test can't do.
import assert from "node:assert/strict"
import { spawn } from "node:child_process"
import { once } from "node:events"
import { mkdtemp, readFile, rm } from "node:fs/promises"
import { createServer } from "node:http"
import { tmpdir } from "node:os"
import { join } from "node:path"

// With the hinges unknown, the top lid is inked and the bottom one is penciled. Each box is a left,
// a top, a right and a bottom, in the pattern's own millimeters.
const address = "/?answers=tucked_under.no_peg_hole"
const boxes = {
  blank: [-180, -50, -80, -10],
  inkFill: [20, -50, 120, -10],
  pencilFill: [20, 160, 120, 200],
  inkLine: [-3, -55, 3, -42],
  pencilLine: [-3, 192, 3, 205],
}

async function check(tab) {
  const seen = {}
  for (const [name, box] of Object.entries(boxes)) {
    seen[name] = await tab.look(await tab.run(placeOnScreen, box))
  }

  const fill = name => seen.blank.lightness - seen[name].lightness
  const line = name => seen.blank.lightness - seen[name].darkest
  const expect = (isTrue, rule) => assert.ok(isTrue, `${rule}: ${JSON.stringify(seen)}`)
  expect(line("inkLine") > 170, "an ink line should be nearly black")
  expect(line("pencilLine") > 50, "a pencil line should show")
  expect(line("pencilLine") < 0.75 * line("inkLine"), "pencil should be much paler than ink")
  expect(fill("inkFill") > 14, "an inked panel should be filled in")
  expect(fill("pencilFill") < fill("inkFill") / 2, "a penciled panel should hardly be filled")

  seen.paper = await tab.look({ x: 1000, y: 20, width: 60, height: 20 })
  const [red, green, blue] = seen.paper.color
  expect(red > green && green > blue + 10 && blue > 190, "the paper should be cream")
  assert.deepEqual(await tab.run(stylesNotStruckOut), ["Reverse tuck end", "Straight tuck end"])
}

// The next three run in the page.
function placeOnScreen([left, top, right, bottom]) {
  const { a: scale, e: x, f: y } = document.querySelector(".sheet .flat").getScreenCTM()
  return {
    x: x + left * scale,
    y: y + top * scale,
    width: (right - left) * scale,
    height: (bottom - top) * scale,
  }
}

function stylesNotStruckOut() {
  return [...document.querySelectorAll(".field li span")]
    .filter(name => getComputedStyle(name).textDecorationLine != "line-through")
    .map(name => name.textContent)
}

async function measure(base64Png) {
  const bytes = Uint8Array.from(atob(base64Png), byte => byte.charCodeAt(0))
  const picture = await createImageBitmap(new Blob([bytes]))
  const pen = new OffscreenCanvas(picture.width, picture.height).getContext("2d")
  pen.drawImage(picture, 0, 0)
  const { data } = pen.getImageData(0, 0, picture.width, picture.height)
  const pixels = Array.from({ length: data.length / 4 }, (_, at) => data.slice(4 * at, 4 * at + 3))
  const mean = numbers => numbers.reduce((sum, number) => sum + number, 0) / numbers.length
  const color = [0, 1, 2].map(channel => mean(pixels.map(pixel => pixel[channel])))
  const darkest = pixels.reduce((least, pixel) => Math.min(least, mean(pixel)), 255)
  return { color, lightness: mean(color), darkest }
}

async function serve(folder) {
  const server = createServer(async (request, response) => {
    const path = new URL(request.url, "http://localhost").pathname
    const body = await readFile(join(folder, path == "/" ? "index.html" : path)).catch(() => null)
    const type = path.endsWith(".js") ? "text/javascript" : "text/html"
    response.writeHead(body ? 200 : 404, { "content-type": type }).end(body)
  })

  await once(server.listen(0, "127.0.0.1"), "listening")
  return server
}

// Returns a function that sends a DevTools command. On the pipes, a zero byte ends each message.
function connect(browser) {
  const waiting = []
  let unread = ""
  browser.stdio[4].setEncoding("utf8").on("data", chunk => {
    const messages = (unread + chunk).split("\0")
    unread = messages.pop()
    for (const message of messages.map(text => JSON.parse(text))) waiting[message.id]?.(message)
  })

  return async (method, params, sessionId) => {
    browser.stdio[3].write(JSON.stringify({ id: waiting.length, method, params, sessionId }) + "\0")
    const { result, error } = await new Promise(resolve => waiting.push(resolve))
    assert.ifError(error ?? result.exceptionDetails)
    return result
  }
}

async function openTab(send, url, colorScheme) {
  const { targetId } = await send("Target.createTarget", { url: "about:blank" })
  const { sessionId } = await send("Target.attachToTarget", { targetId, flatten: true })
  const call = (method, params) => send(method, params, sessionId)
  const run = async (code, argument) => {
    const expression = `(${code})(${JSON.stringify(argument)})`
    const options = { expression, awaitPromise: true, returnByValue: true }
    return (await call("Runtime.evaluate", options)).result.value
  }

  const look = async box => {
    const { data } = await call("Page.captureScreenshot", { clip: { ...box, scale: 1 } })
    return run(measure, data)
  }

  // At this density a thin line covers whole pixels, and without motion the ink is dry at once.
  const screen = { width: 1280, height: 800, deviceScaleFactor: 3, mobile: false }
  await call("Emulation.setDeviceMetricsOverride", screen)
  await call("Emulation.setEmulatedMedia", {
    features: [
      { name: "prefers-reduced-motion", value: "reduce" },
      { name: "prefers-color-scheme", value: colorScheme },
    ],
  })

  await call("Page.navigate", { url })
  while (!await run(() => document.querySelector(".sheet .flat") != null)) {
    await new Promise(resolve => setTimeout(resolve, 50))
  }

  return { run, look }
}

async function checkLightAndDark(send, url) {
  for (const colorScheme of ["light", "dark"]) await check(await openTab(send, url, colorScheme))
}

const { SITE, CHROME, CHROME_PATH, STET_NO_BROWSER_SANDBOX } = process.env
const server = await serve(SITE)
const profile = await mkdtemp(join(tmpdir(), "paint-"))
const flags = ["--headless", "--remote-debugging-pipe", `--user-data-dir=${profile}`]
if (STET_NO_BROWSER_SANDBOX == "1") flags.push("--no-sandbox")
const browser = spawn(CHROME ?? CHROME_PATH ?? "chromium", flags, {
  stdio: ["ignore", "ignore", "ignore", "pipe", "pipe"],
  timeout: 180_000,
})

const closed = once(browser, "close")
try {
  await Promise.race([
    checkLightAndDark(connect(browser), `http://127.0.0.1:${server.address().port}${address}`),
    closed.then(() => assert.fail("Chromium stopped, or ran out of time")),
  ])
} finally {
  browser.kill()
  server.close()
  await closed.catch(() => {})
  await rm(profile, { recursive: true, force: true, maxRetries: 10 })
}

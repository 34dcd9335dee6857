// Serves the built site, and opens it in Chromium.
import assert from "node:assert/strict"
import { spawn } from "node:child_process"
import { once } from "node:events"
import { mkdtemp, readFile, rm } from "node:fs/promises"
import { createServer } from "node:http"
import { tmpdir } from "node:os"
import { join } from "node:path"

async function serve(folder) {
  const server = createServer(async (request, response) => {
    const path = new URL(request.url, "http://localhost").pathname
    const body = await readFile(join(folder, path == "/" ? "index.html" : path)).catch(() => null)
    const type = path.endsWith(".js") ? "text/javascript" : "text/html"
    response.writeHead(body ? 200 : 404, { "content-type": type }).end(body)
  })

  await once(server.listen(0, "127.0.0.1"), "listening")
  return server
}

// Returns a function that sends a DevTools command. On the pipes, a zero byte ends each message.
function connect(browser) {
  const waiting = []
  let unread = ""
  browser.stdio[4].setEncoding("utf8").on("data", chunk => {
    const messages = (unread + chunk).split("\0")
    unread = messages.pop()
    for (const message of messages.map(text => JSON.parse(text))) waiting[message.id]?.(message)
  })

  return async (method, params, sessionId) => {
    browser.stdio[3].write(JSON.stringify({ id: waiting.length, method, params, sessionId }) + "\0")
    const { result, error } = await new Promise(resolve => waiting.push(resolve))
    assert.ifError(error ?? result.exceptionDetails)
    return result
  }
}

async function openTab(send, origin) {
  const { targetId } = await send("Target.createTarget", { url: "about:blank" })
  const { sessionId } = await send("Target.attachToTarget", { targetId, flatten: true })
  const call = (method, params) => send(method, params, sessionId)
  const run = async (code, argument) => {
    const expression = `(${code})(${JSON.stringify(argument)})`
    const options = { expression, awaitPromise: true, returnByValue: true }
    return (await call("Runtime.evaluate", options)).result.value
  }

  const visit = async address => {
    await call("Page.navigate", { url: origin + address })
    while (!await run(() => document.querySelector("main h2") != null)) {
      await new Promise(resolve => setTimeout(resolve, 50))
    }
  }

  return { call, run, visit }
}

// Calls `check` with a blank tab, and stops the browser and the server afterward.
export async function inChromium(check) {
  const { SITE, CHROME, CHROME_PATH, STET_NO_BROWSER_SANDBOX } = process.env
  const server = await serve(SITE)
  const profile = await mkdtemp(join(tmpdir(), "carton-"))
  const flags = ["--headless", "--remote-debugging-pipe", `--user-data-dir=${profile}`]
  if (STET_NO_BROWSER_SANDBOX == "1") flags.push("--no-sandbox")
  const browser = spawn(CHROME ?? CHROME_PATH ?? "chromium", flags, {
    stdio: ["ignore", "ignore", "ignore", "pipe", "pipe"],
    timeout: 180_000,
  })

  const closed = once(browser, "close")
  try {
    await Promise.race([
      openTab(connect(browser), `http://127.0.0.1:${server.address().port}`).then(check),
      closed.then(() => assert.fail("Chromium stopped, or ran out of time")),
    ])
  } finally {
    browser.kill()
    server.close()
    await closed.catch(() => {})
    await rm(profile, { recursive: true, force: true, maxRetries: 10 })
  }
}

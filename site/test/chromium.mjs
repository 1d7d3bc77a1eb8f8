// Opens the built site in a headless Chromium, and drives it by the DevTools protocol.
import { spawn } from "node:child_process"
import { once } from "node:events"
import { mkdtemp, readFile, rm } from "node:fs/promises"
import { createServer } from "node:http"
import { tmpdir } from "node:os"
import { extname, join } from "node:path"

const contentTypes = { ".html": "text/html", ".css": "text/css", ".js": "text/javascript" }

async function serve(folder) {
  const server = createServer(async (request, response) => {
    const { pathname } = new URL(request.url, "file:")
    const file = join(folder, pathname === "/" ? "index.html" : pathname)
    const body = await readFile(file).catch(() => null)
    response.writeHead(body ? 200 : 404, { "content-type": contentTypes[extname(file)] ?? "" })
    response.end(body)
  })
  await once(server.listen(0, "127.0.0.1"), "listening")
  return server
}

// Returns a function that sends a command and waits for its result.
function connect(chromium) {
  const [commands, replies] = chromium.stdio.slice(3)
  let lastId = 0, unfinished = ""
  replies.setEncoding("utf8").on("data", chunk => {
    const messages = chunk.split("\0")
    messages[0] = unfinished + messages[0]
    unfinished = messages.pop()
    for (const reply of messages.map(text => JSON.parse(text))) {
      replies.emit(reply.method ?? `reply ${reply.id}`, reply)
    }
  })

  return async (method, params, sessionId, { until } = {}) => {
    const event = until && once(replies, until)
    commands.write(JSON.stringify({ id: ++lastId, method, params, sessionId }) + "\0")
    const [{ result, error }] = await once(replies, `reply ${lastId}`)
    const failure = error ?? result.exceptionDetails
    if (failure) throw new Error(`${method} failed: ${JSON.stringify(failure)}`)
    await event
    return result
  }
}

export async function launch(siteFolder) {
  const server = await serve(siteFolder)
  const profile = await mkdtemp(join(tmpdir(), "six-bells-"))
  const flags = ["--headless", "--remote-debugging-pipe", `--user-data-dir=${profile}`]
  flags.push("--disable-background-networking", "--disable-gpu")
  if (process.env.STET_NO_BROWSER_SANDBOX) flags.push("--no-sandbox")
  const chromium = spawn(process.env.CHROME_PATH ?? "chromium", flags, {
    stdio: ["ignore", "ignore", "ignore", "pipe", "pipe"],
  })
  const send = connect(chromium)

  return {
    // Opens a tab in which `preamble` runs before the page does, and works out `expression` there.
    // A `theme` forces the colors. If there's a `judge`, it's then given a picture of the window, in
    // the tab, and its result is returned instead.
    async evaluate(address, preamble, expression, [width, height] = [800, 600], { theme, judge } = {}) {
      const url = `http://127.0.0.1:${server.address().port}${address}`
      const { targetId } = await send("Target.createTarget", { url: "about:blank" })
      const { sessionId: tab } = await send("Target.attachToTarget", { targetId, flatten: true })
      await send("Page.enable", {}, tab)
      const device = { width, height, deviceScaleFactor: 1, mobile: false }
      await send("Emulation.setDeviceMetricsOverride", device, tab)
      if (theme) {
        const features = [{ name: "forced-colors", value: "active" }, { name: "prefers-color-scheme", value: theme }]
        await send("Emulation.setEmulatedMedia", { features }, tab)
      }
      await send("Page.addScriptToEvaluateOnNewDocument", { source: preamble }, tab)
      await send("Page.navigate", { url }, tab, { until: "Page.loadEventFired" })
      const run = expression => send("Runtime.evaluate", { expression, awaitPromise: true, returnByValue: true }, tab)
      let { result } = await run(expression)
      if (judge) {
        await run("document.getAnimations().forEach(animation => animation.finish())")
        const { data } = await send("Page.captureScreenshot", {}, tab)
        result = (await run(`eye.develop("${data}").then(${judge})`)).result
      }
      await send("Target.closeTarget", { targetId })
      return result.value
    },

    async close() {
      chromium.kill()
      await once(chromium, "exit")
      server.close()
      await rm(profile, { recursive: true, force: true, maxRetries: 10 })
    },
  }
}

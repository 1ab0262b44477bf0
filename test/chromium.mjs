// Serves the built site to a Chromium of its own, for what a page test can't do to the browser.
import { spawn } from "node:child_process"
import { once } from "node:events"
import { mkdtemp, readFile, rm } from "node:fs/promises"
import { createServer } from "node:http"
import { tmpdir } from "node:os"
import { extname, join } from "node:path"

const flags = ["--headless", "--no-sandbox", "--remote-debugging-pipe", "--mute-audio"]

// These put the canvases on a GPU, which is slow, but may be crashed any number of times.
export const gpu_flags = [
  "--use-gl=angle", "--use-angle=swiftshader", "--enable-unsafe-swiftshader",
  "--ignore-gpu-blocklist", "--enable-gpu-rasterization", "--disable-gpu-process-crash-limit",
]

const types = { ".html": "text/html", ".js": "text/javascript", ".css": "text/css" }

async function serve(site) {
  const server = createServer(async (request, response) => {
    const path = request.url === "/" ? "index.html" : request.url
    const body = await readFile(join(site, path)).catch(() => null)
    response.writeHead(body ? 200 : 404, { "content-type": types[extname(path)] ?? "text/plain" })
    response.end(body)
  })

  await once(server.listen(0, "127.0.0.1"), "listening")
  return server
}

// Returns a function that sends one of DevTools' commands, and gives its result.
function connect(chromium) {
  const waiting = new Map()
  let unread = "", last_id = 0
  chromium.stdio[4].setEncoding("utf8").on("data", text => {
    const messages = text.split("\0")
    messages[0] = unread + messages[0]
    unread = messages.pop()
    for (const message of messages.map(it => JSON.parse(it))) waiting.get(message.id)?.(message)
  })

  return (method, params = {}, sessionId) => new Promise((resolve, reject) => {
    const id = ++last_id
    waiting.set(id, ({ result, error }) => error ? reject(Error(error.message)) : resolve(result))
    chromium.stdio[3].write(JSON.stringify({ id, method, params, sessionId }) + "\0")
  })
}

// `prepare` runs in the tab before the page does, and `run` calls a function there.
async function open_tab(send, address, prepare) {
  const { targetId } = await send("Target.createTarget", { url: "about:blank" })
  const { sessionId } = await send("Target.attachToTarget", { targetId, flatten: true })
  const tell = (method, params) => send(method, params, sessionId)
  const screen = { width: 1280, height: 800, deviceScaleFactor: 1, mobile: false }
  await tell("Emulation.setDeviceMetricsOverride", screen)
  await tell("Page.enable")
  await tell("Page.addScriptToEvaluateOnNewDocument", { source: `(${prepare})()` })
  await tell("Page.navigate", { url: address })

  async function run(code, ...values) {
    const { result, exceptionDetails } = await tell("Runtime.evaluate", {
      expression: `(${code})(...${JSON.stringify(values)})`,
      awaitPromise: true,
      returnByValue: true,
    })

    if (exceptionDetails) throw Error(exceptionDetails.exception.description)
    return result.value
  }

  return { run, tell, close: () => send("Target.closeTarget", { targetId }) }
}

export async function with_chromium(more_flags, steps) {
  const server = await serve(process.env.SITE)
  const address = `http://127.0.0.1:${server.address().port}/`
  const profile = await mkdtemp(join(tmpdir(), "marbles-"))
  const chromium = spawn(
    process.env.CHROME ?? process.env.CHROME_PATH ?? "chromium",
    [...flags, ...more_flags, `--user-data-dir=${profile}`],
    { stdio: ["ignore", "ignore", "ignore", "pipe", "pipe"], timeout: 600_000 },
  )

  const exited = once(chromium, "exit").finally(() => server.close())
  const send = connect(chromium)
  try {
    await steps({ send, open_tab: prepare => open_tab(send, address, prepare) })
  } finally {
    send("Browser.close")
    await exited
    await rm(profile, { recursive: true, force: true, maxRetries: 10 })
  }
}

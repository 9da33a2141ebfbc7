// Serves the built site, and opens it in Chromium, usually with recorder.js for a loudspeaker.
import { spawn, spawnSync } from "node:child_process"
import { once } from "node:events"
import { mkdtempSync, readFileSync, rmSync } from "node:fs"
import { readFile } from "node:fs/promises"
import { createServer } from "node:http"
import { tmpdir } from "node:os"
import { extname, join } from "node:path"

const [probe, recorder] = ["probe.js", "recorder.js"]
  .map(name => readFileSync(new URL(name, import.meta.url), "utf8"))
const mediaTypes = { ".html": "text/html", ".js": "text/javascript", ".css": "text/css" }

async function serve(folder) {
  const server = createServer(async (request, response) => {
    const path = new URL(request.url, "http://site").pathname.replace(/\/$/, "/index.html")
    const body = await readFile(join(folder, path)).catch(() => null)
    response.writeHead(body ? 200 : 404, { "content-type": mediaTypes[extname(path)] ?? "" })
    response.end(body)
  })

  await once(server.listen(0, "127.0.0.1"), "listening")
  return server
}

function findChromium() {
  const { CHROME, CHROME_PATH } = process.env
  const found = [CHROME, CHROME_PATH, "chromium", "chromium-browser", "google-chrome"]
    .find(name => name && spawnSync(name, ["--version"]).status === 0)
  if (!found) throw new Error("Chromium isn't on PATH, or named by CHROME or CHROME_PATH")
  return found
}

// The DevTools protocol, as messages of JSON that each end with a zero byte.
function connect(child) {
  const waiting = new Map()
  let lastId = 0, unfinished = ""
  child.stdio[4].setEncoding("utf8").on("data", chunk => {
    const messages = chunk.split("\0")
    messages[0] = unfinished + messages[0]
    unfinished = messages.pop()
    for (const { id, result, error } of messages.map(text => JSON.parse(text))) {
      if (error) waiting.get(id)?.reject(new Error(error.message))
      else waiting.get(id)?.resolve(result)
      waiting.delete(id)
    }
  })

  child.on("exit", () => waiting.forEach(call => call.reject(new Error("Chromium has quit"))))
  return (method, params, sessionId) => new Promise((resolve, reject) => {
    waiting.set(++lastId, { resolve, reject })
    child.stdio[3].write(JSON.stringify({ id: lastId, method, params, sessionId }) + "\0")
  })
}

export async function startBrowser(siteFolder) {
  const server = await serve(siteFolder)
  const profile = mkdtempSync(join(tmpdir(), "lullaby-"))

  // Root can't have Chromium's sandbox.
  const hasSandbox = process.getuid?.() !== 0 && !process.env.STET_NO_BROWSER_SANDBOX
  const child = spawn(findChromium(), [
    "--headless", "--remote-debugging-pipe", "--disable-background-networking",
    `--user-data-dir=${profile}`, ...(hasSandbox ? [] : ["--no-sandbox"]),
  ], { stdio: ["ignore", "ignore", "ignore", "pipe", "pipe"] })
  const send = connect(child)

  // Gives `use` a page that has this diary saved, and a way to send it DevTools commands. Each of
  // the page's methods calls that of probe.js, or one that `script` adds to it.
  async function withPage(diary, use, script = recorder) {
    const { browserContextId } = await send("Target.createBrowserContext")
    const { targetId } = await send("Target.createTarget", { url: "about:blank", browserContextId })
    const { sessionId } = await send("Target.attachToTarget", { targetId, flatten: true })
    const saveDiary = `localStorage.diary = ${JSON.stringify(JSON.stringify(diary))}`
    const source = [probe, script, saveDiary].join(";\n")
    await send("Page.enable", {}, sessionId)
    await send("Page.addScriptToEvaluateOnNewDocument", { source }, sessionId)
    await send("Page.navigate", { url: `http://127.0.0.1:${server.address().port}/` }, sessionId)

    const page = new Proxy({}, {
      get: (_, method) => async (...args) => {
        const expression = `probe.${method}(...${JSON.stringify(args)})`
        const { result, exceptionDetails } = await send(
          "Runtime.evaluate", { expression, awaitPromise: true, returnByValue: true }, sessionId)
        if (exceptionDetails) throw new Error(`${expression}: ${result.description ?? exceptionDetails.text}`)
        return result.value
      },
    })

    try {
      await page.untilDrawn()
      return await use(page, (method, params) => send(method, params, sessionId))
    } finally {
      await send("Target.disposeBrowserContext", { browserContextId })
    }
  }

  async function stop() {
    send("Browser.close").catch(() => {})
    await once(child, "exit")
    server.close()
    rmSync(profile, { recursive: true, force: true, maxRetries: 5 })
  }

  return { withPage, stop }
}

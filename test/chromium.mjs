// Opens the built page in Chromium, with its canvas on a GPU that's drawn in software. A page test
// can't crash that GPU, or reach a canvas that isn't in the document.
import { spawn } from "node:child_process"
import { once } from "node:events"
import { existsSync, mkdtempSync, readFileSync, rmSync } from "node:fs"
import { createServer } from "node:http"
import { tmpdir } from "node:os"
import { join } from "node:path"

const longest_run_ms = 5 * 60_000

// Calls `use` with the page's address, and a function that sends a DevTools command to its tab.
export async function with_chromium(use) {
  const server = createServer((request, response) => {
    const file = join(process.env.SITE, request.url === "/" ? "index.html" : request.url)
    if (!existsSync(file)) return response.writeHead(404).end()
    response.setHeader("content-type", file.endsWith(".js") ? "text/javascript" : "text/html")
    response.end(readFileSync(file))
  })
  await once(server.listen(0, "127.0.0.1"), "listening")

  const profile = mkdtempSync(join(tmpdir(), "manticore-"))
  const chromium = spawn(
    process.env.CHROME_PATH ?? process.env.CHROME ?? "chromium",
    [
      "--headless",
      "--no-sandbox",
      "--remote-debugging-pipe",
      `--user-data-dir=${profile}`,
      "--use-angle=swiftshader",
      "--enable-unsafe-swiftshader",
      "--enable-gpu-rasterization",
      "--ignore-gpu-blocklist",
      "--disable-gpu-process-crash-limit",
    ],
    { stdio: ["ignore", "ignore", "ignore", "pipe", "pipe"], timeout: longest_run_ms },
  )
  const exited = once(chromium, "exit")
  const send = connect(chromium.stdio[3], chromium.stdio[4])

  async function open_tab() {
    const { targetId } = await send("Target.createTarget", { url: "about:blank" })
    const { sessionId } = await send("Target.attachToTarget", { targetId, flatten: true })
    const address = `http://127.0.0.1:${server.address().port}/`
    await use(address, (method, params) => send(method, params, sessionId))
  }

  try {
    await Promise.race([open_tab(), exited.then(() => Promise.reject(Error("Chromium stopped")))])
  } finally {
    chromium.kill()
    await exited
    server.close().closeAllConnections()
    rmSync(profile, { recursive: true, force: true, maxRetries: 10 })
  }
}

// Each message is some JSON, and then a zero byte.
function connect(commands, replies) {
  const waiting = new Map()
  let unread = ""
  replies.setEncoding("utf8").on("data", text => {
    const messages = (unread + text).split("\0")
    unread = messages.pop()
    for (const reply of messages.map(each => JSON.parse(each))) waiting.get(reply.id)?.(reply)
  })

  return async (method, params, sessionId) => {
    const id = waiting.size + 1
    const reply = await new Promise(resolve => {
      waiting.set(id, resolve)
      commands.write(JSON.stringify({ id, method, params, sessionId }) + "\0")
    })
    if (reply.error) throw Error(`${method}: ${reply.error.message}`)
    return reply.result
  }
}

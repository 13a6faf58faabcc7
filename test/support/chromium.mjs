// Serves the built site on the loopback address, and drives it in Chromium over the DevTools pipe.
import { spawn } from "node:child_process"
import { once } from "node:events"
import { mkdtemp, readFile, rm } from "node:fs/promises"
import { createServer } from "node:http"
import { tmpdir } from "node:os"
import { extname, join } from "node:path"

const contentTypes = { ".html": "text/html", ".js": "text/javascript", ".svg": "image/svg+xml" }

// `reaches` is given each path, and may take its time. If it says no, the connection is dropped.
export async function serve(folder, reaches = () => true) {
  const server = createServer(async (request, response) => {
    const { pathname } = new URL(request.url, "http://127.0.0.1")
    if (!(await reaches(pathname))) return request.socket.destroy()
    const file = join(folder, pathname === "/" ? "index.html" : pathname)
    const body = await readFile(file).catch(() => null)
    const type = contentTypes[extname(file)] ?? "text/plain"
    response.writeHead(body ? 200 : 404, { "content-type": type }).end(body)
  })
  await once(server.listen(0, "127.0.0.1").unref(), "listening")
  return `http://127.0.0.1:${server.address().port}/`
}

// Gives `send`, which runs a DevTools command in a new tab, and `close`.
export async function openTab() {
  const profile = await mkdtemp(join(tmpdir(), "coast-"))
  const flags = ["--headless", "--mute-audio", "--remote-debugging-pipe", `--user-data-dir=${profile}`]

  // Chromium has no sandbox for root, and it only loads this project's own page.
  if (process.getuid?.() === 0) flags.push("--no-sandbox")
  const program = process.env.CHROME_PATH || process.env.CHROME || "chromium"
  const browser = spawn(program, flags, { stdio: ["ignore", "ignore", "ignore", "pipe", "pipe"] })
  await once(browser, "spawn")
  const exited = once(browser, "exit")

  const waiting = new Map()
  let lastId = 0
  let unread = ""
  browser.stdio[4].setEncoding("utf8").on("data", text => {
    const messages = (unread + text).split("\0")
    unread = messages.pop()
    for (const reply of messages.map(it => JSON.parse(it))) waiting.get(reply.id)?.(reply)
  })

  async function call(method, params, sessionId) {
    const id = ++lastId
    const replied = new Promise(resolve => waiting.set(id, resolve))
    browser.stdio[3].write(JSON.stringify({ id, method, params, sessionId }) + "\0")
    const reply = await Promise.race([replied, exited])
    waiting.delete(id)
    if (!reply.result) throw new Error(`${method}: ${reply.error?.message ?? "Chromium has exited"}`)
    return reply.result
  }

  const { targetId } = await call("Target.createTarget", { url: "about:blank" })
  const { sessionId } = await call("Target.attachToTarget", { targetId, flatten: true })
  return {
    send: (method, params = {}) => call(method, params, sessionId),
    async close() {
      browser.kill()
      await exited
      await rm(profile, { recursive: true, force: true, maxRetries: 10 })
    },
  }
}

// Serves the built site, and drives one tab of it in Chromium until `close` is called.
import assert from "node:assert/strict"
import { spawn } from "node:child_process"
import { once } from "node:events"
import fs from "node:fs"
import http from "node:http"
import os from "node:os"
import path from "node:path"
import { setTimeout as sleep } from "node:timers/promises"

const site = process.env.SITE ?? "site/tmp/site"
export const folder = fs.mkdtempSync(path.join(os.tmpdir(), "konbini-"))
export const downloads = path.join(folder, "downloads")

const types = { ".html": "text/html", ".js": "text/javascript", ".css": "text/css", ".svg": "image/svg+xml" }
const server = http.createServer((request, response) => {
  const name = path.join(site, new URL(request.url, "http://127.0.0.1").pathname.replace(/\/$/, "/index.html"))
  if (!fs.existsSync(name)) return response.writeHead(404).end()
  response.writeHead(200, { "content-type": types[path.extname(name)] ?? "" }).end(fs.readFileSync(name))
}).listen(0, "127.0.0.1")
await once(server, "listening")
export const origin = `http://127.0.0.1:${server.address().port}`

// Chromium's own sandbox won't run as root.
const flags = ["--headless", "--remote-debugging-pipe", `--user-data-dir=${folder}/profile`]
if (process.getuid() == 0) flags.push("--no-sandbox")
const chromium = spawn(process.env.CHROME_PATH ?? "chromium", flags, { stdio: ["ignore", "ignore", "ignore", "pipe", "pipe"] })

const waiting = []
let unread = "", sessionId
chromium.stdio[4].on("data", bytes => {
  const messages = (unread + bytes).split("\0")
  unread = messages.pop()
  for (const reply of messages.map(text => JSON.parse(text))) waiting[reply.id]?.(reply)
})

export async function send(method, params) {
  const reply = await new Promise(resolve => {
    chromium.stdio[3].write(JSON.stringify({ id: waiting.push(resolve) - 1, method, params, sessionId }) + "\0")
  })
  assert.ifError(reply.error ?? reply.result.exceptionDetails)
  return reply.result
}

export const run = async expression => (await send("Runtime.evaluate", { expression, userGesture: true, awaitPromise: true })).result
export const text = async () => (await run("document.body?.innerText")).value ?? ""

export async function until(condition) {
  for (const deadline = Date.now() + 600_000; !await condition(); await sleep(50)) {
    assert(Date.now() < deadline, `gave up waiting for ${condition}`)
  }
}

export async function click(label) {
  await until(async () => (await text()).includes(label))
  await run(`[...document.querySelectorAll("button, a")].find(it => it.innerText.includes("${label}")).click()`)
}

export async function open_tab() {
  await send("Browser.setDownloadBehavior", { behavior: "allow", downloadPath: downloads })
  const { targetId } = await send("Target.createTarget", { url: origin })
  sessionId = (await send("Target.attachToTarget", { targetId, flatten: true })).sessionId
}

export async function choose_files(files) {
  const { objectId } = await run(`document.querySelector("input[type=file]")`)
  await send("DOM.setFileInputFiles", { objectId, files })
}

export async function close() {
  sessionId = undefined
  send("Browser.close")
  await once(chromium, "exit")
  server.close()
  fs.rmSync(folder, { recursive: true, maxRetries: 5 })
}

// Opens the built site in Chromium, for the scripts that need what a page test can't do.
import { spawn } from "node:child_process"
import { once } from "node:events"
import { mkdtemp, readFile, rm } from "node:fs/promises"
import { createServer } from "node:http"
import { tmpdir } from "node:os"
import { join } from "node:path"
import { setTimeout as sleep } from "node:timers/promises"

// Runs `steps` on a Page, and then stops everything that it started.
export async function withPage(steps) {
  const server = createServer(serve).listen(0, "127.0.0.1")
  const profile = await mkdtemp(join(tmpdir(), "forage-"))
  const flags = ["--headless", "--remote-debugging-pipe", `--user-data-dir=${profile}`]
  if (process.getuid() === 0) flags.push("--no-sandbox") // Root can't have one.
  const chromium = spawn("chromium", flags, { stdio: ["ignore", "ignore", "ignore", "pipe", "pipe"] })
  const send = connect(chromium.stdio[3], chromium.stdio[4])
  try {
    const { targetId } = await send("Target.createTarget", { url: "about:blank" })
    const { sessionId } = await send("Target.attachToTarget", { targetId, flatten: true })
    const origin = `http://127.0.0.1:${server.address().port}`
    await steps(new Page((method, params) => send(method, params, sessionId), origin))
  } finally {
    send("Browser.close")
    await once(chromium, "exit")
    server.close()
    await rm(profile, { recursive: true, maxRetries: 5 })
  }
}

async function serve(request, response) {
  const path = request.url === "/" ? "/index.html" : request.url
  const body = await readFile(join(process.env.SITE, path)).catch(() => null)
  const type = path.endsWith(".js") ? "text/javascript" : "text/html"
  response.writeHead(body ? 200 : 404, { "content-type": type }).end(body)
}

// Chromium's DevTools protocol, in which each message is JSON and ends with a zero byte.
function connect(input, output) {
  const waiting = new Map()
  let unread = ""
  output.setEncoding("utf8").on("data", text => {
    const messages = (unread + text).split("\0")
    unread = messages.pop()
    for (const reply of messages.map(it => JSON.parse(it))) waiting.get(reply.id)?.(reply)
  })
  return (method, params, sessionId) => new Promise((resolve, reject) => {
    const id = waiting.size + 1
    waiting.set(id, reply => reply.error ? reject(Error(reply.error.message)) : resolve(reply.result))
    input.write(JSON.stringify({ id, method, params, sessionId }) + "\0")
  })
}

class Page {
  constructor(send, origin) { Object.assign(this, { send, origin }) }

  // Calls a function in the page.
  async run(code, ...values) {
    const expression = `(${code})(...${JSON.stringify(values)})`
    const reply = await this.send("Runtime.evaluate", { expression, returnByValue: true, awaitPromise: true })
    if (reply.exceptionDetails) throw Error(reply.exceptionDetails.exception.description)
    return reply.result.value
  }

  async openExample(width, height) {
    await this.send("Emulation.setDeviceMetricsOverride", { width, height, deviceScaleFactor: 1, mobile: false })
    await this.send("Storage.clearDataForOrigin", { origin: this.origin, storageTypes: "all" })
    await this.send("Page.navigate", { url: this.origin })
    while (!await this.run(() => document.querySelector(".brush") !== null)) await sleep(50)
  }

  texts(selector) {
    return this.run(it => [...document.querySelectorAll(it)].map(e => e.value || e.textContent), selector)
  }

  // A point on the button that has this name, which is brought into view.
  spotOn(name, across = 0.5) {
    return this.run((name, across) => {
      const button = [...document.querySelectorAll("button")]
        .find(it => (it.ariaLabel ?? it.textContent.trim()) === name)
      button.scrollIntoView({ block: "nearest" })
      const box = button.getBoundingClientRect()
      return { x: box.x + box.width * across, y: box.y + box.height / 2 }
    }, name, across)
  }

  mouse(type, spot, clickCount = 1) {
    return this.send("Input.dispatchMouseEvent", { type, ...spot, button: "left", clickCount })
  }

  async click(name) {
    const spot = await this.spotOn(name)
    await this.mouse("mousePressed", spot)
    await this.mouse("mouseReleased", spot)
    await this.pause()
  }

  // It's long enough that the next press isn't taken for a second one.
  pause() { return sleep(600) }
}

// Serves the built site and drives it in Chromium, for what a page test can't do.
import { spawn } from "node:child_process"
import { once } from "node:events"
import { mkdtemp, readFile, rm } from "node:fs/promises"
import { createServer } from "node:http"
import { tmpdir } from "node:os"
import { extname, join } from "node:path"
import { setTimeout as sleep } from "node:timers/promises"

const types = { ".html": "text/html", ".js": "text/javascript", ".svg": "image/svg+xml" }

export const at = (food, x, y, rest = {}) => ({ food, center: { x, y }, heading: 0, age: 0, ...rest })

// Calls `steps` with a tab. The server awaits `beforeAnswer(path)` for each request, and refuses
// the request if that throws.
export async function withTab(steps, { beforeAnswer = () => {} } = {}) {
  const site = process.env.SITE
  const server = createServer(async ({ url }, response) => {
    const path = url == "/" ? "/index.html" : url
    try {
      await beforeAnswer(path)
      const body = await readFile(join(site, path))
      response.writeHead(200, { "content-type": types[extname(path)] ?? "text/plain" }).end(body)
    } catch {
      response.writeHead(404).end()
    }
  })
  await once(server.listen(0, "127.0.0.1"), "listening")

  const profile = await mkdtemp(join(tmpdir(), "fridge-"))
  const browser = spawn(
    process.env.CHROME_PATH ?? process.env.CHROME ?? "chromium",
    ["--headless", "--no-sandbox", "--remote-debugging-pipe", `--user-data-dir=${profile}`],
    { stdio: ["ignore", "ignore", "ignore", "pipe", "pipe"], timeout: 300_000 },
  )
  const closed = once(browser, "close")
  const send = connect(browser)
  try {
    const { targetId } = await send("Target.createTarget", { url: "about:blank" })
    const { sessionId } = await send("Target.attachToTarget", { targetId, flatten: true })
    const origin = `http://127.0.0.1:${server.address().port}`
    await steps(new Tab(origin, (method, params) => send(method, params, sessionId)))
  } finally {
    browser.kill()
    await closed
    server.close().closeAllConnections()
    await rm(profile, { recursive: true, force: true, maxRetries: 5 })
  }
}

// Gives a function that sends one command of the DevTools protocol, and awaits its result.
function connect(browser) {
  const waiting = new Map()
  let lastId = 0, unread = ""
  browser.stdio[4].setEncoding("utf8").on("data", text => {
    const messages = (unread + text).split("\0")
    unread = messages.pop()
    for (const { id, result, error } of messages.map(it => JSON.parse(it))) {
      if (error) waiting.get(id)?.reject(new Error(error.message))
      else waiting.get(id)?.resolve(result)
    }
  })

  return (method, params, sessionId) => new Promise((resolve, reject) => {
    waiting.set(++lastId, { resolve, reject })
    browser.stdio[3].write(JSON.stringify({ id: lastId, method, params, sessionId }) + "\0")
  })
}

class Tab {
  constructor(origin, send) { Object.assign(this, { origin, send }) }

  // Calls a function in the page.
  async run(f, ...args) {
    const { result, exceptionDetails } = await this.send("Runtime.evaluate", {
      expression: `(${f})(...${JSON.stringify(args)})`,
      awaitPromise: true,
      returnByValue: true,
    })
    if (exceptionDetails) throw new Error(exceptionDetails.exception.description)
    return result.value
  }

  async until(f, ...args) {
    for (let tries = 0; !await this.run(f, ...args); tries++) {
      if (tries == 1500) throw new Error(`this never came true: ${f} of ${JSON.stringify(args)}`)
      await sleep(20)
    }
  }

  // Opens a Monday that has just these items.
  async openWith(items) {
    const fridge = { items: items.map(item => [item.food, item]) }
    await this.send("Page.navigate", { url: `${this.origin}/icon.svg` })
    await this.until(() => location.pathname == "/icon.svg")
    await this.run(week => { localStorage.week = JSON.stringify(week) }, {
      household: "solo", seed: 1, fridge, nights: [],
    })
    await this.send("Page.navigate", { url: this.origin })
    await this.until(() => document.querySelector("#doorway") != null)
  }

  click(label) {
    return this.until(label => {
      const button = [...document.querySelectorAll("button")].find(it => it.innerText == label)
      button?.click()
      return button != null
    }, label)
  }

  texts(selector) {
    return this.run(all => [...document.querySelectorAll(all)].map(it => it.textContent), selector)
  }
}

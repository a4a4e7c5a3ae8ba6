// Drives the built site in Chromium, for what a page test can't show: real time, and a busy tab.
import { spawn } from "node:child_process"
import { mkdtempSync, readFileSync, rmSync } from "node:fs"
import { createServer } from "node:http"
import { tmpdir } from "node:os"
import { extname, join } from "node:path"

const types = { ".html": "text/html", ".js": "text/javascript", ".css": "text/css" }

function serve(site) {
  const server = createServer((request, response) => {
    const file = join(site, request.url === "/" ? "index.html" : request.url)
    try {
      const body = readFileSync(file)
      response.writeHead(200, { "content-type": types[extname(file)] ?? "image/svg+xml" }).end(body)
    } catch {
      response.writeHead(404).end()
    }
  })
  return new Promise(resolve => server.listen(0, "127.0.0.1", () => resolve(server)))
}

// Returns a function that sends a command of the DevTools protocol, and waits for its result.
function connect(chromium) {
  const waiting = new Map()
  let lastId = 0, unread = ""
  chromium.stdio[4].setEncoding("utf8").on("data", text => {
    const messages = (unread + text).split("\0")
    unread = messages.pop()
    for (const { id, result, error } of messages.map(message => JSON.parse(message))) {
      if (error) waiting.get(id)?.reject(new Error(error.message))
      else waiting.get(id)?.resolve(result)
    }
  })
  return (method, params = {}, sessionId) => new Promise((resolve, reject) => {
    waiting.set(++lastId, { resolve, reject })
    chromium.stdio[3].write(JSON.stringify({ id: lastId, method, params, sessionId }) + "\0")
  })
}

class Tab {
  constructor(send, address) { Object.assign(this, { send, address }) }

  async run(expression) {
    const answer =
      await this.send("Runtime.evaluate", { expression, awaitPromise: true, returnByValue: true })
    if (answer.exceptionDetails) throw new Error(answer.exceptionDetails.exception.description)
    return answer.result.value
  }

  // Waits until the page has had a moment with nothing to do.
  settle() {
    return this.run(`(async () => {
      for (let late = true; late; ) {
        const start = performance.now()
        await new Promise(resolve => setTimeout(resolve, 100))
        late = performance.now() - start > 200 || !document.querySelector("h1")
      }
    })()`)
  }

  async load() {
    await this.send("Page.navigate", { url: this.address })
    await this.settle()
  }

  texts(selector) {
    return this.run(`[...document.querySelectorAll(${JSON.stringify(selector)})].map(it => it.textContent)`)
  }

  // Finds the middle of the control that has this label.
  find(label) {
    return this.run(`{
      const control = [...document.querySelectorAll("button, label, input, [role]")].findLast(it =>
        it.checkVisibility() && (it.ariaLabel ?? it.firstChild?.textContent ?? "").trim() === ${JSON.stringify(label)}
        || it.matches("button") && it.textContent.trim() === ${JSON.stringify(label)})
      control.scrollIntoView({ block: "center" })
      const box = control.getBoundingClientRect();
      ({ x: box.x + box.width / 2, y: box.y + box.height / 2 })
    }`)
  }

  // This asks nothing of the page, so it works on one that's busy. The click waits its turn there.
  clickAt(point) {
    return Promise.all(["mousePressed", "mouseReleased"].map(type =>
      this.send("Input.dispatchMouseEvent", { type, ...point, button: "left", clickCount: 1 })))
  }

  async click(label) {
    await this.clickAt(await this.find(label))
    await this.settle()
  }

  async type(label, text) {
    await this.click(label)
    await this.run("document.activeElement.select()")
    await this.send("Input.insertText", { text })
  }

  // Stores these dossiers as the page did before each painting had its own key, and opens them.
  async stock(dossiers) {
    const folders = dossiers.map((dossier, at) => ({ id: at + 1, dossier }))
    const shelf = JSON.stringify({ folders, last_opened: 1, next_id: folders.length + 1 })
    await this.run(`localStorage.clear(); localStorage.paintings = ${JSON.stringify(shelf)}`)
    await this.load()
  }
}

// Calls `work` with a function that opens the page in a new tab.
export async function withBrowser(work) {
  const server = await serve(process.env.SITE ?? "site/tmp/site")
  const profile = mkdtempSync(join(tmpdir(), "custody-"))
  const chromium = spawn(
    process.env.CHROME_PATH ?? "chromium",
    ["--headless", "--no-sandbox", "--remote-debugging-pipe", `--user-data-dir=${profile}`],
    { stdio: ["ignore", "ignore", "ignore", "pipe", "pipe"], timeout: 15 * 60_000 },
  )
  const hasExited = new Promise(resolve => chromium.on("close", resolve))
  const send = connect(chromium)
  try {
    await work(async () => {
      const { targetId } =
        await send("Target.createTarget", { url: "about:blank", newWindow: true, width: 1400, height: 900 })
      const { sessionId } = await send("Target.attachToTarget", { targetId, flatten: true })
      const tab =
        new Tab((method, params) => send(method, params, sessionId), `http://127.0.0.1:${server.address().port}/`)
      await tab.load()
      return tab
    })
  } finally {
    send("Browser.close")
    await hasExited
    server.close()
    rmSync(profile, { recursive: true, force: true, maxRetries: 5 })
  }
}

// Builds a dossier as the page saves one.
export class Dossier {
  constructor(title, artist = "") {
    Object.assign(this, { painting: { title, artist }, clips: [], sources: [], next_id: 1 })
  }

  clip(name, kind) {
    this.clips.push({ id: this.next_id, name, kind })
    return this.next_id++
  }

  source(title, ...facts) { this.sources.push({ id: this.next_id++, title, facts }) }
}

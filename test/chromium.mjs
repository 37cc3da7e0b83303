// Drives the built site in Chromium, for what a page test can't set up: a contrast theme, and
// presses that reach the page long after they were made.
import { spawn } from "node:child_process"
import { once } from "node:events"
import { mkdtemp, readFile, rm } from "node:fs/promises"
import { createServer } from "node:http"
import { tmpdir } from "node:os"
import { extname, join } from "node:path"
import { after } from "node:test"
import { setTimeout as sleep } from "node:timers/promises"

const saveKey = "weekly-chart"

const types = { ".html": "text/html", ".js": "text/javascript", ".svg": "image/svg+xml" }
const server = createServer(async (request, response) => {
  const path = join(process.env.SITE, request.url == "/" ? "index.html" : request.url)
  const body = await readFile(path).catch(() => null)
  response.writeHead(body ? 200 : 404, { "content-type": types[extname(path)] ?? "" }).end(body)
})
await once(server.listen(0, "127.0.0.1"), "listening")

const profile = await mkdtemp(join(tmpdir(), "weekly-chart-"))
const flags = ["--headless", "--remote-debugging-pipe", `--user-data-dir=${profile}`]
if (process.env.STET_NO_BROWSER_SANDBOX) flags.push("--no-sandbox")
const chromium = spawn(process.env.CHROME_PATH ?? "chromium", flags, {
  stdio: ["ignore", "ignore", "ignore", "pipe", "pipe"],
})

// Each message of the DevTools protocol ends with a zero byte.
const waiting = new Map()
let sent = 0
let unread = ""
chromium.stdio[4].setEncoding("utf8").on("data", chunk => {
  const messages = (unread + chunk).split("\0")
  unread = messages.pop()
  for (const message of messages.map(text => JSON.parse(text))) waiting.get(message.id)?.(message)
})

async function send(method, params, sessionId) {
  chromium.stdio[3].write(JSON.stringify({ id: ++sent, method, params, sessionId }) + "\0")
  const { result, error } = await new Promise(resolve => waiting.set(sent, resolve))
  if (error) throw new Error(`${method}: ${error.message}`)
  return result
}

after(async () => {
  send("Browser.close")
  await once(chromium, "exit")
  server.close()
  await rm(profile, { recursive: true, maxRetries: 10 })
})

// Opens the game in a fresh browser, which lasts as long as the test `t`.
export async function openTab(t, { width, height, isTouch = false, media = {}, save }) {
  const { browserContextId } = await send("Target.createBrowserContext")
  t.after(() => send("Target.disposeBrowserContext", { browserContextId }))
  const { targetId } = await send("Target.createTarget", { url: "about:blank", browserContextId })
  const { sessionId } = await send("Target.attachToTarget", { targetId, flatten: true })

  const tab = new Tab(sessionId, isTouch)
  const features = Object.entries(media).map(([name, value]) => ({ name, value }))
  const metrics = { width, height, deviceScaleFactor: 1, mobile: isTouch }
  await tab.send("Emulation.setDeviceMetricsOverride", metrics)
  await tab.send("Emulation.setTouchEmulationEnabled", { enabled: isTouch })
  await tab.send("Emulation.setEmulatedMedia", { features })
  await tab.send("Emulation.setFocusEmulationEnabled", { enabled: true })
  if (save) {
    const source = `localStorage["${saveKey}"] = ${JSON.stringify(JSON.stringify(save))}`
    await tab.send("Page.enable")
    await tab.send("Page.addScriptToEvaluateOnNewDocument", { source })
  }
  await tab.send("Page.navigate", { url: `http://127.0.0.1:${server.address().port}/` })
  while ((await tab.texts("main")).length == 0) await sleep(50)
  return tab
}

// Runs in the page. A control is named by its label or its words.
function control(name) {
  const found = [...document.querySelectorAll("button, input")].find(
    it => (it.ariaLabel ?? it.textContent.trim()) == name,
  )
  if (!found) throw new Error(`nothing is called "${name}"`)
  return found
}

class Tab {
  constructor(sessionId, isTouch) {
    this.send = (method, params) => send(method, params, sessionId)
    this.isTouch = isTouch
  }

  // Calls `code` in the page, where it can use `control`.
  async run(code, ...values) {
    const expression = `{ ${control}; (${code})(...${JSON.stringify(values)}) }`
    const answer = await this.send("Runtime.evaluate", {
      expression,
      awaitPromise: true,
      returnByValue: true,
    })
    if (answer.exceptionDetails) throw new Error(answer.result.description)
    return answer.result.value
  }

  texts(selector) {
    return this.run(all => [...document.querySelectorAll(all)].map(it => it.textContent), selector)
  }

  savedText() {
    return this.run(key => localStorage[key], saveKey)
  }

  // Gives a function for how light each point of the window is, as WCAG measures it for contrast.
  async picture() {
    const { data } = await this.send("Page.captureScreenshot")
    const { width, bytes } = await this.run(async png => {
      const bitmap = await createImageBitmap(new Blob([Uint8Array.fromBase64(png)]))
      const pen = new OffscreenCanvas(bitmap.width, bitmap.height).getContext("2d")
      pen.drawImage(bitmap, 0, 0)
      const { width, data } = pen.getImageData(0, 0, bitmap.width, bitmap.height)
      return { width, bytes: new Uint8Array(data.buffer).toBase64() }
    }, data)
    const pixels = Buffer.from(bytes, "base64")
    return (x, y) => {
      const at = 4 * (Math.floor(y) * width + Math.floor(x))
      const [red, green, blue] = [0, 1, 2].map(part => (pixels[at + part] / 255) ** 2.2)
      return 0.2126 * red + 0.7152 * green + 0.0722 * blue + 0.05
    }
  }

  // Lets the page's own pauses and transitions end.
  async settle() {
    await this.run(() => new Promise(resolve => setTimeout(resolve, 900)))
  }

  // Presses a control with no pointer, to set the scene.
  async use(name) {
    await this.run(async name => {
      control(name).click()
      await new Promise(requestAnimationFrame)
      await Promise.allSettled(document.getAnimations().map(animation => animation.finished))
    }, name)
  }

  // Scrolls a control into view, and gives its place in the window.
  boxOf(name) {
    return this.run(async name => {
      control(name).scrollIntoView({ block: "nearest" })
      for (const _ of [1, 2]) await new Promise(requestAnimationFrame)
      return control(name).getBoundingClientRect().toJSON()
    }, name)
  }

  async middleOf(name) {
    const box = await this.boxOf(name)
    return { x: box.x + box.width / 2, y: box.y + box.height / 2 }
  }

  // Taps or clicks. `madeAt` is the time that the device gives it, however late it's sent.
  async press(point, madeAt = Date.now(), clickCount = 1) {
    for (const [at, isDown] of [[madeAt - 40, true], [madeAt, false]]) {
      const timestamp = at / 1000
      if (this.isTouch) {
        const [type, touchPoints] = isDown ? ["touchStart", [point]] : ["touchEnd", []]
        await this.send("Input.dispatchTouchEvent", { type, touchPoints, timestamp })
      } else {
        const type = isDown ? "mousePressed" : "mouseReleased"
        const event = { type, ...point, button: "left", clickCount, timestamp }
        await this.send("Input.dispatchMouseEvent", event)
      }
    }
  }

  // Presses twice, 0.2 seconds apart. The page gets to the second `delay` after the first.
  async doublePress(point, delay = 200) {
    const madeAt = Date.now()
    await this.press(point, madeAt)
    await sleep(madeAt + delay - Date.now())
    await this.press(point, madeAt + 200, 2)
  }
}

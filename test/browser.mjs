// Opens the built site in Chromium, for the scripts beside this file.
import { spawn } from "node:child_process"
import { once } from "node:events"
import { mkdtempSync, readFileSync, rmSync } from "node:fs"
import { createServer } from "node:http"
import { tmpdir } from "node:os"
import { join } from "node:path"
import { setTimeout as sleep } from "node:timers/promises"
import { isDeepStrictEqual } from "node:util"

// Runs `steps` on the page, in a browser of its own. Each of `setUps` runs in the page before its
// own script does, and `files` are served beside the site's.
export async function withPage({ setUps = [], files = {} }, steps) {
  const profile = mkdtempSync(join(tmpdir(), "snappers-"))
  const server = serve(process.env.SITE, files)
  await once(server, "listening")
  const address = `http://127.0.0.1:${server.address().port}/`
  const chromium = launch(profile)
  const closed = new Promise(resolve => chromium.on("close", resolve))
  try {
    const stopped = closed.then(() => Promise.reject(new Error("Chromium stopped")))
    await Promise.race([open(connect(chromium), address, setUps).then(steps), stopped])
  } finally {
    chromium.kill()
    await closed
    server.close()
    rmSync(profile, { recursive: true, force: true, maxRetries: 5 })
  }
}

// Looks again and again until it finds what's expected, since sound takes real time to change.
export async function until(what, look, expected) {
  let found
  for (const end = Date.now() + 40_000; Date.now() < end; await sleep(100)) {
    found = await look()
    if (isDeepStrictEqual(found, expected)) return console.log(`ok: ${what}`)
  }
  throw new Error(`${what}: found ${JSON.stringify(found)}, and not ${JSON.stringify(expected)}`)
}

// A set-up that stops the frames' clock. The page still plays and sings, but the fish only move in
// `page.swim`, so they're in the same places however slow the machine is.
export function holdTheSea() {
  const request = requestAnimationFrame
  let clock = 0
  window.requestAnimationFrame = callback => request(() => callback(clock))
  window.swim = async seconds => {
    const nextFrames = () => new Promise(resolve => request(() => request(resolve)))
    await nextFrames()
    for (const end = clock + Math.round(seconds * 1000); clock < end; await nextFrames()) {
      clock = Math.min(clock + 250, end)
    }
  }
}

// A set-up that keeps each file that the page downloads, in `downloads`.
export function keepDownloads() {
  const { createObjectURL } = URL
  window.downloads = []
  URL.createObjectURL = blob => (downloads.push(blob), createObjectURL(blob))
}

async function open(send, address, setUps) {
  const { targetId } = await send("Target.createTarget", { url: "about:blank" })
  const { sessionId } = await send("Target.attachToTarget", { targetId, flatten: true })
  await send("Page.enable", {}, sessionId)
  for (const setUp of setUps) {
    await send("Page.addScriptToEvaluateOnNewDocument", { source: `(${setUp})()` }, sessionId)
  }

  // Calls a function in the page, and returns what it gives.
  async function run(code, ...values) {
    const expression = `(${code})(...${JSON.stringify(values)})`
    const options = { expression, userGesture: true, awaitPromise: true, returnByValue: true }
    const { result, exceptionDetails } = await send("Runtime.evaluate", options, sessionId)
    if (exceptionDetails) throw new Error(`${code} failed in the page: ${result.description}`)
    return result.value
  }

  await send("Page.navigate", { url: address }, sessionId)
  const page = {
    run,
    press: name => until(`pressed ${name}`, () => run(press, name), true),
    set: (name, value) => until(`set ${name} to ${value}`, () => run(set, name, value), true),
    texts: selector => run(texts, selector),
    swim: seconds => run(seconds => window.swim(seconds), seconds),
    downloadCount: () => run(() => downloads.length),
    // Unlike `press`, this uses the mouse. Without that, a menu's item can't ask a question.
    async click(selector) {
      await until(`${selector} is there`, async () => (await page.texts(selector)).length, 1)
      const mouse = { ...(await run(middleOf, selector)), button: "left", clickCount: 1 }
      for (const type of ["mousePressed", "mouseReleased"]) {
        await send("Input.dispatchMouseEvent", { type, ...mouse }, sessionId)
      }
    },
    async openScene(title) {
      for (const name of ["Scenes", title]) await page.press(name)
    },
    // The box is still open if it refused the last line.
    async applyLine(line) {
      if ((await page.texts(".typing")).length === 0) await page.press("Type chords")
      await page.set("Line of chords", line)
      await page.press("Apply")
    },
    async reload() {
      await run(() => { window.isLeaving = true })
      await send("Page.reload", {}, sessionId)
      const isBack = () => run(() => !window.isLeaving && !!document.querySelector(".chord"))
      await until("reloaded", () => isBack().catch(() => false), true)
    },
    openAnother: () => open(send, address, []),
    hide: () => send("Target.createTarget", { url: "about:blank" }),
    show: () => send("Target.activateTarget", { targetId }),
  }
  return page
}

// These four run in the page.
function press(name) {
  const buttons = [...document.querySelectorAll("button")]
  const button = buttons.find(it => (it.ariaLabel ?? it.textContent).startsWith(name))
  button?.click()
  return button !== undefined
}

function set(name, value) {
  const field = document.querySelector(`[aria-label="${name}"]`)
  if (!field) return false
  field.value = value
  for (const type of ["input", "change"]) field.dispatchEvent(new Event(type, { bubbles: true }))
  return true
}

function texts(selector) {
  return [...document.querySelectorAll(selector)].map(element => element.textContent)
}

async function middleOf(selector) {
  await new Promise(requestAnimationFrame)
  const { x, y, width, height } = document.querySelector(selector).getBoundingClientRect()
  return { x: x + width / 2, y: y + height / 2 }
}

function serve(folder, files) {
  return createServer((request, response) => {
    const name = request.url === "/" ? "index.html" : request.url
    try {
      const body = files[name] ?? readFileSync(join(folder, name))
      response.setHeader("content-type", name.endsWith(".js") ? "text/javascript" : "text/html")
      response.end(body)
    } catch {
      response.writeHead(404).end()
    }
  }).listen(0, "127.0.0.1")
}

function launch(profile) {
  const flags = ["--headless", "--remote-debugging-pipe", `--user-data-dir=${profile}`]
  if (process.getuid() === 0) flags.push("--no-sandbox")

  // Its helpers outlive it for a moment, and may still write to the profile. They share its
  // standard error, so with a pipe there, "close" comes only when they've all gone.
  const stdio = ["ignore", "ignore", "pipe", "pipe", "pipe"]
  const chromium = spawn(process.env.CHROME_PATH ?? "chromium", flags, { stdio })
  chromium.stderr.resume()
  return chromium
}

// Returns a function that sends a DevTools command, and waits for its result.
function connect(chromium) {
  const waiting = []
  let unread = ""
  chromium.stdio[4].on("data", chunk => {
    const messages = (unread + chunk).split("\0")
    unread = messages.pop()
    for (const message of messages.map(text => JSON.parse(text))) waiting[message.id]?.(message)
  })

  return (method, params, sessionId) => new Promise((resolve, reject) => {
    const id = waiting.length
    waiting.push(({ result, error }) => error ? reject(new Error(error.message)) : resolve(result))
    chromium.stdio[3].write(JSON.stringify({ id, method, params, sessionId }) + "\0")
  })
}

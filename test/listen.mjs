#!/usr/bin/env node
// Page tests can't hear. This opens the built site in Chromium, in real time, and listens to what
// reaches the speakers.
import { spawn } from "node:child_process"
import { once } from "node:events"
import { mkdtempSync, readFileSync, rmSync } from "node:fs"
import { createServer } from "node:http"
import { tmpdir } from "node:os"
import { join } from "node:path"
import { setTimeout as sleep } from "node:timers/promises"

function serve(folder) {
  return createServer((request, response) => {
    const name = request.url === "/" ? "index.html" : request.url
    try {
      const body = readFileSync(join(folder, name))
      response.setHeader("content-type", name.endsWith(".js") ? "text/javascript" : "text/html")
      response.end(body)
    } catch {
      response.writeHead(404).end()
    }
  }).listen(0, "127.0.0.1")
}

function launch(profile) {
  const flags = ["--headless", "--remote-debugging-pipe", `--user-data-dir=${profile}`]
  if (process.getuid() === 0) flags.push("--no-sandbox")
  const stdio = ["ignore", "ignore", "ignore", "pipe", "pipe"]
  return spawn(process.env.CHROME_PATH ?? "chromium", flags, { stdio })
}

// Returns a function that sends a DevTools command, and waits for its result.
function connect(chromium) {
  const waiting = []
  let unread = ""
  chromium.stdio[4].on("data", chunk => {
    const messages = (unread + chunk).split("\0")
    unread = messages.pop()
    for (const { id, result } of messages.map(text => JSON.parse(text))) waiting[id]?.(result)
  })

  return (method, params, sessionId) => new Promise(resolve => {
    const id = waiting.push(resolve) - 1
    chromium.stdio[3].write(JSON.stringify({ id, method, params, sessionId }) + "\0")
  })
}

// This runs in the page, before its own script. It copies all that's played to an analyser.
function installEar() {
  const connect = AudioNode.prototype.connect
  let ear
  AudioNode.prototype.connect = function (target, ...rest) {
    if (target instanceof AudioDestinationNode) {
      ear ??= new AnalyserNode(this.context, { fftSize: 16384, smoothingTimeConstant: 0 })
      connect.call(this, ear)
    }
    return connect.call(this, target, ...rest)
  }

  // The loudest note, as a MIDI number, or "silence".
  window.heard = () => {
    if (!ear) return "nothing connected"
    const decibels = new Float32Array(ear.frequencyBinCount)
    ear.getFloatFrequencyData(decibels)
    const loudest = Math.max(...decibels)
    const hertz = (decibels.indexOf(loudest) * ear.context.sampleRate) / ear.fftSize
    return loudest < -90 ? "silence" : Math.round(69 + 12 * Math.log2(hertz / 440))
  }

  window.press = name => {
    const buttons = [...document.querySelectorAll("button")]
    const button = buttons.find(it => (it.ariaLabel ?? it.textContent).startsWith(name))
    button?.click()
    return button !== undefined
  }
}

async function listen(send, address) {
  const { targetId } = await send("Target.createTarget", { url: "about:blank" })
  const { sessionId } = await send("Target.attachToTarget", { targetId, flatten: true })
  await send("Page.enable", {}, sessionId)
  await send("Page.addScriptToEvaluateOnNewDocument", { source: `(${installEar})()` }, sessionId)
  await send("Page.navigate", { url: address }, sessionId)

  async function until(expression, expected) {
    let found
    for (const end = Date.now() + 40_000; Date.now() < end; await sleep(100)) {
      const reply = await send("Runtime.evaluate", { expression, userGesture: true }, sessionId)
      found = reply?.result.value
      if (found === expected) return console.log(`ok: ${expression} gave ${expected}`)
    }
    throw new Error(`${expression} gave ${found}, and not ${expected}`)
  }

  const press = name => until(`press(${JSON.stringify(name)})`, true)
  const [c3, a2] = [48, 45]
  for (const name of ["Listen", "Scenes", "Still Water"]) await press(name)
  await until("heard()", c3)
  await press("Pause")
  await until("heard()", "silence")
  await press("Play")
  await until("heard()", a2)
  await press("Mute")
  await until("heard()", "silence")
}

const profile = mkdtempSync(join(tmpdir(), "snappers-"))
const server = serve(process.env.SITE)
await once(server, "listening")
const address = `http://127.0.0.1:${server.address().port}/`
const chromium = launch(profile)
const closed = new Promise(resolve => chromium.on("close", resolve))
try {
  const stopped = closed.then(() => Promise.reject(new Error("Chromium stopped")))
  await Promise.race([listen(connect(chromium), address), stopped])
} finally {
  chromium.kill()
  await closed
  server.close()
  rmSync(profile, { recursive: true, force: true, maxRetries: 5 })
}

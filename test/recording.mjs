#!/usr/bin/env node
// Page tests have no real workers. This makes a long recording in the built page as the sea plays,
// cancels one, and breaks others.
import assert from "node:assert/strict"
import { readdirSync } from "node:fs"
import { join } from "node:path"
import { keepDownloads, until, withPage } from "./browser.mjs"
import { levelsOf } from "./ear.mjs"

// A set-up for the page.
function countFrames() {
  window.frameCount = 0
  const count = () => (frameCount += 1, requestAnimationFrame(count))
  count()
}

// This runs in the page. It gives the WAV's length and peak, and the second that begins at `from`.
async function readWav(from) {
  const bytes = await downloads[0].arrayBuffer()
  const sound = await new OfflineAudioContext(2, 1, 48_000).decodeAudioData(bytes)
  const sides = [0, 1].map(channel => sound.getChannelData(channel))
  const peak = Math.max(...sides.map(side => side.reduce((a, b) => Math.max(a, Math.abs(b)), 0)))
  const [left, right] = sides.map(side => [...side.subarray(from * 48_000, (from + 1) * 48_000)])
  return { seconds: sound.duration, peak, ending: { rate: 48_000, left, right } }
}

async function start(page, format, times) {
  await page.press("Save recording")
  await until(`chose ${format}`, () => page.run(choose, format, times), true)
  await page.run(() => document.querySelector("dialog form").requestSubmit())
}

// This runs in the page.
function choose(format, times) {
  const select = document.querySelector("dialog select")
  if (!select) return false
  document.querySelector(`[aria-label="${format}"]`).click()
  select.value = times
  return select.dispatchEvent(new Event("change", { bubbles: true }))
}

const progress = page => page.run(() => document.querySelector("progress")?.value ?? null)
const playhead = page => page.run(() => document.querySelector(".playhead").style.left)
const says = async (page, words) => (await page.texts(".toast")).some(it => it.includes(words))

await withPage({ setUps: [keepDownloads, countFrames] }, async page => {
  await page.press("Listen")
  await page.openScene("Night Dive")
  await start(page, "WAV", 7)
  const [place, frames] = [await playhead(page), await page.run(() => frameCount)]
  await until("it shows its progress", async () => (await progress(page)) > 0.2, true)
  assert.ok((await page.run(() => frameCount)) > frames + 5, "the page is drawn meanwhile")
  await page.press("Cancel recording")
  await until("it's cancelled", () => progress(page), null)
  assert.ok(!(await says(page, "couldn't make")), "that isn't announced as a failure")
  assert.notEqual(await playhead(page), place, "the sea has played on")

  const other = await page.openAnother()
  await until("another tab has the piece", () => other.texts(".tempo span"), ["58 bpm"])
  await page.show()
  const began = Date.now()
  await start(page, "WAV", 7)
  await other.show()
  await other.set("Tempo", 100)
  await until("the tempo changes here", () => page.texts(".tempo span"), ["100 bpm"])
  assert.ok(await page.run(() => document.hidden && downloads.length === 0), "it's not done yet")
  await until("it's half done", async () => ((await progress(page)) ?? 1) > 0.5, true)
  await until("it's saved, and the cancelled one wasn't", page.downloadCount, 1)
  const seconds = (Date.now() - began) / 1000
  assert.ok(seconds < 293.66 / 4, `it took ${seconds} seconds`)

  const wav = await page.run(readWav, 290)
  assert.equal(wav.seconds.toFixed(2), "293.66")
  assert.equal((20 * Math.log10(wav.peak)).toFixed(2), "-1.00")
  const level = name => levelsOf(name, wav.ending).both
  assert.ok(level("G2") > level("C3") + 30, "the root of Gm fades, and that of Cm7 doesn't return")
  assert.equal(await page.downloadCount(), 1)
  console.log(`ok: 293.66 seconds were recorded in ${seconds}`)
})

// Each of these files is served damaged, and then whole.
const assets = readdirSync(join(process.env.SITE, "assets"))
for (const [format, pattern] of [["MIDI", /^worker/], ["WAV", /^worker/], ["WAV", /\.wasm$/]]) {
  const name = `/assets/${assets.find(it => pattern.test(it))}`
  const files = { [name]: "(" }
  await withPage({ setUps: [keepDownloads], files }, async page => {
    await start(page, format, 1)
    await until(`a ${format} without ${name} fails`, () => says(page, "couldn't make"), true)
    assert.equal(await page.downloadCount(), 0)
    delete files[name]
    await start(page, format, 1)
    await until("the next is saved", page.downloadCount, 1)
  })
}

// A browser that runs out of room fails only when the sound has been made.
await withPage({ setUps: [keepDownloads] }, async page => {
  await page.run(() => {
    window.File = function () { throw new RangeError("no room") }
  })
  await start(page, "WAV", 1)
  await until("a WAV with no room fails", () => says(page, "couldn't make"), true)
  assert.deepEqual([await page.downloadCount(), await progress(page)], [0, null])
})

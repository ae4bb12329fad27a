#!/usr/bin/env node
// Page tests can't look inside a PNG. This saves the first scene's score, and reads it back.
import assert from "node:assert/strict"
import { until, withPage } from "./browser.mjs"
import { namesOn, saveScore, sheetSetUps, topOf } from "./sheet.mjs"

// Where things are on the sheet, in pixels.
const [left, width, lineHeight] = [90, 2000, 250]

// The scene has four chords of eight beats, at 66 beats a minute.
const secondsALine = (32 * 60) / 66
const placeOf = seconds => {
  const lines = seconds / secondsALine
  return { line: Math.floor(lines), x: Math.round(left + width * (lines % 1)) }
}

// From G2 up, each semitone is a fortieth of a line higher, and from G4 up they're closer.
const heights = {
  G2: 0.11, A2: 0.16, B2: 0.21, D3: 0.285, A3: 0.46, B3: 0.51,
  D4: 0.585, E4: 0.635, "F♯4": 0.685, D5: 0.787,
}

// Each seat's plait near one moment: the note that it lies on, and how much ink it has.
function plaitsAt(rows, seconds) {
  const { line, x } = placeOf(seconds)
  const found = []
  for (let y = 0; y < lineHeight; y++) {
    for (const seat of rows[topOf(line) + y].slice(x - 15, x + 15).replace(/\D/g, "")) {
      (found[seat] ??= []).push(1 - y / lineHeight)
    }
  }

  return Array.from(found, (ink = []) => {
    const height = ink.reduce((a, b) => a + b, 0) / ink.length
    const note = Object.keys(heights).find(name => Math.abs(heights[name] - height) < 0.012)
    return { note: note ?? height, ink: ink.length }
  })
}

await withPage({ setUps: sheetSetUps }, async page => {
  await until("the page is ready", () => page.texts(".voices b"), ["D3"])
  await page.swim(39)
  const rows = await saveScore(page)

  // These are what the list of voices shows at those times, from the root's seat up.
  for (const [seconds, notes] of [
    [2, ["D3"]],
    [6.5, ["D3", "F♯4"]],
    [11, ["B2", "D4", "A3"]],
    [21, ["G2", "B3", "F♯4", "D4"]],
    [24, ["A2", "D4", "E4", "D5"]],
    [28, ["A2", "D4", "E4"]],
    [32, ["D3", "F♯4"]],
    [38.5, ["B2"]],
  ]) {
    assert.deepEqual(plaitsAt(rows, seconds).map(it => it.note), notes, `at ${seconds} seconds`)
  }

  const [, large, small] = plaitsAt(rows, 11)
  assert.ok(large.ink > 1.5 * small.ink, "62 fish make a thicker plait than 16 do")

  // The braid is unbroken from the start of the score, and ends at the moment of saving.
  for (const [line, end] of [[0, left + width], [1, placeOf(39).x]]) {
    const band = rows.slice(topOf(line), topOf(line) + lineHeight)
    for (let x = left + 10; x < end - 10; x++) {
      assert.ok(band.some(row => /\d/.test(row[x])), `line ${line + 1} has a gap at ${x}`)
    }
    assert.ok(band.every(row => row.slice(end + 3).trim() === ""), `line ${line + 1} runs on`)
  }

  // Each name is over the start of its chord.
  const names = (await namesOn(page, rows)).map(({ text, line, x }) => {
    return [text, line, Math.round((20 * (x - left)) / width) / 5]
  })
  assert.deepEqual(names, [
    ["Dadd9", 0, 0], ["Bm7", 0, 1], ["Gmaj7", 0, 2], ["Asus4", 0, 3],
    ["Dadd9", 1, 0], ["Bm7", 1, 1],
  ])
})

// Bm7 gives way at 14.55 seconds, so its place changes twice when it has almost ended.
await withPage({ setUps: sheetSetUps }, async page => {
  await until("the page is ready", () => page.texts(".voices b"), ["D3"])
  await page.swim(13.5)
  for (const name of ["Dadd9", "Remove chord"]) await page.press(name)
  await page.swim(0.7)
  await page.press("Undo")
  await page.swim(9)
  const rows = await saveScore(page)
  assert.deepEqual((await namesOn(page, rows)).map(({ text, line }) => [text, line]), [
    ["Dadd9", 0], ["Bm7", 0],
    ["Bm7", 1],
    ["Bm7", 2], ["Gmaj7", 2], ["Asus4", 2],
  ])
})

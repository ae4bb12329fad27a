#!/usr/bin/env node
// Page tests can't look inside a PNG. This saves the first scene's score, and reads it back.
import assert from "node:assert/strict"
import { holdTheSea, until, withPage } from "./browser.mjs"

// Where things are on the sheet, in pixels.
const [left, width, lineHeight] = [90, 2000, 250]
const topOf = line => 270 + 310 * line

// The scene has four chords of eight beats, at 66 beats a minute.
const secondsALine = (32 * 60) / 66
const placeOf = seconds => {
  const lines = seconds / secondsALine
  return { line: Math.floor(lines), x: Math.round(left + width * (lines % 1)) }
}

// From G2 up, each semitone is a fortieth of a line higher, and from G4 up they're closer.
const heights = {
  G2: 0.11, A2: 0.16, B2: 0.21, D3: 0.285, A3: 0.46, B3: 0.51,
  D4: 0.585, E4: 0.635, "F♯4": 0.685, D5: 0.787,
}

// A set-up for the page, which keeps the file that it downloads, and the words that it paints.
function watchTheSheet() {
  const { createObjectURL } = URL
  URL.createObjectURL = blob => createObjectURL(window.download = blob)
  const { fillText } = CanvasRenderingContext2D.prototype
  window.words = []
  CanvasRenderingContext2D.prototype.fillText = function (text, x, y) {
    const length = this.measureText(text).width
    const place = this.getTransform().transformPoint({ x, y }).toJSON()
    words.push({ text, length, font: this.font, ...place })
    fillText.call(this, text, x, y)
  }
}

// This runs in the page. It gives a row of letters for each row of pixels: a digit for the color of
// that seat, "w" for white and a space for anything else. A thread may be faded toward the water.
async function readDownload() {
  const picture = await createImageBitmap(download)
  const pen = new OffscreenCanvas(picture.width, picture.height).getContext("2d")
  pen.drawImage(picture, 0, 0)
  const { data } = pen.getImageData(0, 0, picture.width, picture.height)
  const offWater = (r, g, b) => [r - 0x04, g - 0x14, b - 0x1f]
  const inks = Object.entries({ 0: 0xff6f61, 1: 0xffd166, 2: 0x5eead4, 3: 0xb9a2ff, w: 0xeaf6f6 })
    .map(([letter, hex]) => [letter, offWater(hex >> 16, (hex >> 8) & 255, hex & 255)])

  function letterAt(at) {
    const [r, g, b] = offWater(data[at], data[at + 1], data[at + 2])
    const strength = Math.hypot(r, g, b)
    if (strength < 80) return " "
    const likeness = ([x, y, z]) => (r * x + g * y + b * z) / (strength * Math.hypot(x, y, z))
    return inks.find(([, ink]) => likeness(ink) > 0.999)?.[0] ?? " "
  }

  return Array.from({ length: picture.height }, (_, y) => {
    const start = y * picture.width
    return Array.from({ length: picture.width }, (_, x) => letterAt(4 * (start + x))).join("")
  })
}

// Each seat's plait near one moment: the note that it lies on, and how much ink it has.
function plaitsAt(rows, seconds) {
  const { line, x } = placeOf(seconds)
  const found = []
  for (let y = 0; y < lineHeight; y++) {
    for (const seat of rows[topOf(line) + y].slice(x - 15, x + 15).replace(/\D/g, "")) {
      (found[seat] ??= []).push(1 - y / lineHeight)
    }
  }

  return Array.from(found, (ink = []) => {
    const height = ink.reduce((a, b) => a + b, 0) / ink.length
    const note = Object.keys(heights).find(name => Math.abs(heights[name] - height) < 0.012)
    return { note: note ?? height, ink: ink.length }
  })
}

async function saveScore(page) {
  await page.press("Save score")
  await until("the score is downloaded", () => page.run(() => "download" in window), true)
  return page.run(readDownload)
}

// This runs in the page. It paints each word afresh, and returns those with ink the picture lacks.
async function wordsWithInkMissing() {
  const picture = await createImageBitmap(download)
  return words.filter(({ text, length, font, x, y }) => {
    const [left, top] = [Math.floor(x), Math.floor(y) - 40]
    const [found, whole] = [
      pen => pen.drawImage(picture, 0, 0),
      pen => Object.assign(pen, { font, fillStyle: "white" }).fillText(text, x, y),
    ].map(paint => {
      const pen = new OffscreenCanvas(Math.ceil(length) + 1, 50).getContext("2d")
      pen.translate(-left, -top)
      paint(pen)
      return pen.getImageData(0, 0, pen.canvas.width, 50).data
    })
    return whole.some((alpha, at) => at % 4 === 3 && alpha === 255 && found[at - 2] < 100)
  }).map(it => it.text)
}

// The chords' names, in reading order. Each has to be there to its end, with nothing over it.
async function namesOn(page, rows) {
  assert.deepEqual(await page.run(wordsWithInkMissing), [], "these names aren't whole")
  const names = (await page.run(() => words)).slice(1).sort((a, b) => a.y - b.y || a.x - b.x)
  return names.map(({ text, length, x, y }, i) => {
    const letters = rows.slice(y - 22, y).map(row => row.slice(x, x + 50)).join("")
    assert.ok(letters.replace(/[^w]/g, "").length > 50, `${text} can't be read`)
    const room = (names[i + 1]?.y === y ? names[i + 1].x : rows[0].length) - x
    assert.ok(x > 10 && length + 10 < room, `${text} isn't clear of the next name, or of the edge`)
    return { text, x, line: [0, 1, 2, 3].find(line => Math.abs(y - topOf(line)) < 30) }
  })
}

await withPage({ setUps: [holdTheSea, watchTheSheet] }, async page => {
  await until("the page is ready", () => page.texts(".voices b"), ["D3"])
  await page.swim(39)
  const rows = await saveScore(page)

  // These are what the list of voices shows at those times, from the root's seat up.
  for (const [seconds, notes] of [
    [2, ["D3"]],
    [6.5, ["D3", "F♯4"]],
    [11, ["B2", "D4", "A3"]],
    [21, ["G2", "B3", "F♯4", "D4"]],
    [24, ["A2", "D4", "E4", "D5"]],
    [28, ["A2", "D4", "E4"]],
    [32, ["D3", "F♯4"]],
    [38.5, ["B2"]],
  ]) {
    assert.deepEqual(plaitsAt(rows, seconds).map(it => it.note), notes, `at ${seconds} seconds`)
  }

  const [, large, small] = plaitsAt(rows, 11)
  assert.ok(large.ink > 1.5 * small.ink, "62 fish make a thicker plait than 16 do")

  // The braid is unbroken from the start of the score, and ends at the moment of saving.
  for (const [line, end] of [[0, left + width], [1, placeOf(39).x]]) {
    const band = rows.slice(topOf(line), topOf(line) + lineHeight)
    for (let x = left + 10; x < end - 10; x++) {
      assert.ok(band.some(row => /\d/.test(row[x])), `line ${line + 1} has a gap at ${x}`)
    }
    assert.ok(band.every(row => row.slice(end + 3).trim() === ""), `line ${line + 1} runs on`)
  }

  // Each name is over the start of its chord.
  const names = (await namesOn(page, rows)).map(({ text, line, x }) => {
    return [text, line, Math.round((20 * (x - left)) / width) / 5]
  })
  assert.deepEqual(names, [
    ["Dadd9", 0, 0], ["Bm7", 0, 1], ["Gmaj7", 0, 2], ["Asus4", 0, 3],
    ["Dadd9", 1, 0], ["Bm7", 1, 1],
  ])
})

// Bm7 gives way at 14.55 seconds, so its place changes twice when it has almost ended.
await withPage({ setUps: [holdTheSea, watchTheSheet] }, async page => {
  await until("the page is ready", () => page.texts(".voices b"), ["D3"])
  await page.swim(13.5)
  for (const name of ["Dadd9", "Remove chord"]) await page.press(name)
  await page.swim(0.7)
  await page.press("Undo")
  await page.swim(9)
  const rows = await saveScore(page)
  assert.deepEqual((await namesOn(page, rows)).map(({ text, line }) => [text, line]), [
    ["Dadd9", 0], ["Bm7", 0],
    ["Bm7", 1],
    ["Bm7", 2], ["Gmaj7", 2], ["Asus4", 2],
  ])
})

// This runs in the page. It presses a button in the playing chord's editor, and returns the name of
// the chord that's then playing.
async function editPlaying(label) {
  const playing = () => document.querySelector(".chord[aria-current=true]")
  async function click(button) {
    button?.click()
    await swim(0)
  }

  await click(playing())
  await click([...document.querySelectorAll(".editor button")].find(it => it.textContent === label))
  await click(document.querySelector(".chord[aria-expanded=true]"))
  return playing().textContent
}

// Makes each edit to the playing chord at its time, and gives the names on the score at the end.
async function namesAfter(scene, edits, end) {
  let names
  await withPage({ setUps: [holdTheSea, watchTheSheet] }, async page => {
    for (const name of ["Scenes", scene]) await page.press(name)
    let now = 0
    for (const [seconds, label] of edits) {
      await page.swim(seconds - now)
      await page.run(editPlaying, label)
      now = seconds
    }

    await page.swim(end - now)
    names = (await namesOn(page, await saveScore(page))).map(it => it.text).join(" ")
  })
  return names
}

assert.equal(
  await namesAfter("Still Water", [[7, "Major 7"], [31.5, "Major 7"]], 31.9),
  "C Cmaj7 Am F G Gmaj7",
)
assert.equal(await namesAfter("First Light", [[15.5, "Sixth"]], 25), "Dadd9 Bm7 Gmaj7 G6 Asus4")

const flurry = ["Seventh", "Minor 7", "Major 7", "Sus 4"].map((label, i) => [6.5 + i / 3, label])
assert.match(await namesAfter("Still Water", flurry, 20), /^C( C7)?( Cm7)?( Cmaj7)?( Csus4)? Am F$/)

// Eight chords have the least room. Each lasts twelve fifths of a second here, and is rewritten at
// some of those fifths: in the first line once, to a long name, and then up to four times.
await withPage({ setUps: [holdTheSea, watchTheSheet] }, async page => {
  let seed = 7
  const below = limit => (seed = (seed * 48271) % 2147483647) % limit
  const take = list => list.splice(below(list.length), 1)[0]
  const kinds = {
    "Major": /^.[♭♯]?$/, "Minor": /m$/, "Sus 4": /sus4/, "Major 7": /maj7/, "Minor 7": /m7$/,
    "Add 9": /add9/, "Half dim.": /m7♭5/,
  }

  for (const name of ["Scenes", "Still Water", "Type chords"]) await page.press(name)
  await page.set("Line of chords", "C#m7b5 Ebm7b5 F#m7b5 G#m7b5 Bbm7b5 Dadd9 Gmaj7 Am7b5")
  await page.press("Apply")
  await page.set("Tempo", 100)
  await page.set("Length of a chord", 4)

  // For each line and each of its chords, the names that were sung, and for how many fifths.
  const sung = [[], [], []]
  for (const [line, chords] of sung.entries()) {
    for (let place = 0; place < 8; place++) {
      const name = (await page.texts(".chord"))[place]
      const labels = (line === 0 ? ["Major 7", "Add 9"] : Object.keys(kinds))
        .filter(label => !kinds[label].test(name))
      const fifths = [1, 2, 3, 4, 5, 6, 7, 8, 9, 10, 11]
      const times = Array.from({ length: line === 0 ? 1 : below(5) }, () => take(fifths))
      const versions = chords[place] = [{ name, fifths: 0 }]
      for (let fifth = 0; fifth < 12; fifth++) {
        if (times.includes(fifth)) {
          versions.push({ name: await page.run(editPlaying, take(labels)), fifths: 0 })
        }
        await page.swim(0.2)
        versions.at(-1).fifths += 1
      }
    }
  }

  const names = await namesOn(page, await saveScore(page))
  for (const [line, chords] of sung.entries()) {
    const named = names.filter(it => it.line === line).map(it => it.text)
    const isNamed = ({ name }) => named.includes(name)
    assert.deepEqual(named, chords.flat().filter(isNamed).map(it => it.name), "sung, in order")
    for (const versions of chords) {
      const briefestNamed = Math.min(...versions.filter(isNamed).map(it => it.fifths))
      const mayGo = ({ fifths }) => versions.length > 2 && fifths <= briefestNamed
      assert.ok(versions.some(isNamed), `${versions[0].name} has none of its names`)
      for (const it of versions) assert.ok(isNamed(it) || mayGo(it), `${it.name} is left out`)
    }
  }
})

// A chord that takes over from one that's removed isn't a rewriting of it, so however many do that,
// all are named, in smaller letters.
await withPage({ setUps: [holdTheSea, watchTheSheet] }, async page => {
  for (const name of ["Scenes", "Still Water", "Type chords"]) await page.press(name)
  await page.set("Line of chords", "Cm7b5 Fm7b5 Bbm7b5 Ebm7b5")
  await page.press("Apply")
  const sung = ["Cm7♭5"]
  await page.swim(0.3)
  while (sung.length < 20) {
    sung.push(await page.run(editPlaying, "Remove chord"))
    await page.press("Add chord")
    await page.swim(0.3)
  }

  assert.deepEqual((await namesOn(page, await saveScore(page))).map(it => it.text), sung)
  assert.ok(parseFloat(await page.run(() => words.at(-1).font)) < 30)
})

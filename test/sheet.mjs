// Saves the score and reads the picture back, for the scripts beside this file.
import assert from "node:assert/strict"
import { holdTheSea, keepDownloads, until } from "./browser.mjs"

// In pixels.
export const topOf = line => 270 + 310 * line

// A page needs these for its score to be read back.
export const sheetSetUps = [holdTheSea, keepDownloads, keepWords]

// A set-up that keeps each word that the page paints, in `words`.
function keepWords() {
  const { fillText } = CanvasRenderingContext2D.prototype
  window.words = []
  CanvasRenderingContext2D.prototype.fillText = function (text, x, y) {
    const length = this.measureText(text).width
    const place = this.getTransform().transformPoint({ x, y }).toJSON()
    words.push({ text, length, font: this.font, ...place })
    fillText.call(this, text, x, y)
  }
}

// This runs in the page. It gives a row of letters for each row of pixels: a digit for the color of
// that seat, "w" for white and a space for anything else. A thread may be faded toward the water.
async function readDownload() {
  const picture = await createImageBitmap(downloads[0])
  const pen = new OffscreenCanvas(picture.width, picture.height).getContext("2d")
  pen.drawImage(picture, 0, 0)
  const { data } = pen.getImageData(0, 0, picture.width, picture.height)
  const offWater = (r, g, b) => [r - 0x04, g - 0x14, b - 0x1f]
  const inks = Object.entries({ 0: 0xff6f61, 1: 0xffd166, 2: 0x5eead4, 3: 0xb9a2ff, w: 0xeaf6f6 })
    .map(([letter, hex]) => [letter, offWater(hex >> 16, (hex >> 8) & 255, hex & 255)])

  function letterAt(at) {
    const [r, g, b] = offWater(data[at], data[at + 1], data[at + 2])
    const strength = Math.hypot(r, g, b)
    if (strength < 80) return " "
    const likeness = ([x, y, z]) => (r * x + g * y + b * z) / (strength * Math.hypot(x, y, z))
    return inks.find(([, ink]) => likeness(ink) > 0.999)?.[0] ?? " "
  }

  return Array.from({ length: picture.height }, (_, y) => {
    const start = y * picture.width
    return Array.from({ length: picture.width }, (_, x) => letterAt(4 * (start + x))).join("")
  })
}

export async function saveScore(page) {
  await page.press("Save score")
  await until("the score is downloaded", page.downloadCount, 1)
  return page.run(readDownload)
}

// This runs in the page. It paints each word afresh, and returns those with ink the picture lacks.
async function wordsWithInkMissing() {
  const picture = await createImageBitmap(downloads[0])
  return words.filter(({ text, length, font, x, y }) => {
    const [left, top] = [Math.floor(x), Math.floor(y) - 40]
    const [found, whole] = [
      pen => pen.drawImage(picture, 0, 0),
      pen => Object.assign(pen, { font, fillStyle: "white" }).fillText(text, x, y),
    ].map(paint => {
      const pen = new OffscreenCanvas(Math.ceil(length) + 1, 50).getContext("2d")
      pen.translate(-left, -top)
      paint(pen)
      return pen.getImageData(0, 0, pen.canvas.width, 50).data
    })
    return whole.some((alpha, at) => at % 4 === 3 && alpha === 255 && found[at - 2] < 100)
  }).map(it => it.text)
}

// The chords' names, in reading order. Each has to be there to its end, with nothing over it.
export async function namesOn(page, rows) {
  assert.deepEqual(await page.run(wordsWithInkMissing), [], "these names aren't whole")
  const names = (await page.run(() => words)).slice(1).sort((a, b) => a.y - b.y || a.x - b.x)
  return names.map(({ text, length, x, y }, i) => {
    const letters = rows.slice(y - 22, y).map(row => row.slice(x, x + 50)).join("")
    assert.ok(letters.replace(/[^w]/g, "").length > 50, `${text} can't be read`)
    const room = (names[i + 1]?.y === y ? names[i + 1].x : rows[0].length) - x
    assert.ok(x > 10 && length + 10 < room, `${text} isn't clear of the next name, or of the edge`)
    return { text, x, line: [0, 1, 2, 3].find(line => Math.abs(y - topOf(line)) < 30) }
  })
}

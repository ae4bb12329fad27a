#!/usr/bin/env node
// Edits the playing chord, and reads the chords' names back from the saved score.
import assert from "node:assert/strict"
import { withPage } from "./browser.mjs"
import { namesOn, saveScore, sheetSetUps } from "./sheet.mjs"

// This runs in the page. It presses a button in the playing chord's editor, and returns the name of
// the chord that's then playing.
async function editPlaying(label) {
  const playing = () => document.querySelector(".chord[aria-current=true]")
  async function click(button) {
    button?.click()
    await swim(0)
  }

  await click(playing())
  await click([...document.querySelectorAll(".editor button")].find(it => it.textContent === label))
  await click(document.querySelector(".chord[aria-expanded=true]"))
  return playing().textContent
}

// Makes each edit to the playing chord at its time, and gives the names on the score at the end.
async function namesAfter(scene, edits, end) {
  let names
  await withPage({ setUps: sheetSetUps }, async page => {
    await page.openScene(scene)
    let now = 0
    for (const [seconds, label] of edits) {
      await page.swim(seconds - now)
      await page.run(editPlaying, label)
      now = seconds
    }

    await page.swim(end - now)
    names = (await namesOn(page, await saveScore(page))).map(it => it.text).join(" ")
  })
  return names
}

assert.equal(
  await namesAfter("Still Water", [[7, "Major 7"], [31.5, "Major 7"]], 31.9),
  "C Cmaj7 Am F G Gmaj7",
)
assert.equal(await namesAfter("First Light", [[15.5, "Sixth"]], 25), "Dadd9 Bm7 Gmaj7 G6 Asus4")

const flurry = ["Seventh", "Minor 7", "Major 7", "Sus 4"].map((label, i) => [6.5 + i / 3, label])
assert.match(await namesAfter("Still Water", flurry, 20), /^C( C7)?( Cm7)?( Cmaj7)?( Csus4)? Am F$/)

// Eight chords have the least room. Each lasts twelve fifths of a second here, and is rewritten at
// some of those fifths: in the first line once, to a long name, and then up to four times.
await withPage({ setUps: sheetSetUps }, async page => {
  let seed = 7
  const below = limit => (seed = (seed * 48271) % 2147483647) % limit
  const take = list => list.splice(below(list.length), 1)[0]
  const kinds = {
    "Major": /^.[♭♯]?$/, "Minor": /m$/, "Sus 4": /sus4/, "Major 7": /maj7/, "Minor 7": /m7$/,
    "Add 9": /add9/, "Half dim.": /m7♭5/,
  }

  await page.openScene("Still Water")
  await page.applyLine("C#m7b5 Ebm7b5 F#m7b5 G#m7b5 Bbm7b5 Dadd9 Gmaj7 Am7b5")
  await page.set("Tempo", 100)
  await page.set("Length of a chord", 4)

  // For each line and each of its chords, the names that were sung, and for how many fifths.
  const sung = [[], [], []]
  for (const [line, chords] of sung.entries()) {
    for (let place = 0; place < 8; place++) {
      const name = (await page.texts(".chord"))[place]
      const labels = (line === 0 ? ["Major 7", "Add 9"] : Object.keys(kinds))
        .filter(label => !kinds[label].test(name))
      const fifths = [1, 2, 3, 4, 5, 6, 7, 8, 9, 10, 11]
      const times = Array.from({ length: line === 0 ? 1 : below(5) }, () => take(fifths))
      const versions = chords[place] = [{ name, fifths: 0 }]
      for (let fifth = 0; fifth < 12; fifth++) {
        if (times.includes(fifth)) {
          versions.push({ name: await page.run(editPlaying, take(labels)), fifths: 0 })
        }
        await page.swim(0.2)
        versions.at(-1).fifths += 1
      }
    }
  }

  const names = await namesOn(page, await saveScore(page))
  for (const [line, chords] of sung.entries()) {
    const named = names.filter(it => it.line === line).map(it => it.text)
    const isNamed = ({ name }) => named.includes(name)
    assert.deepEqual(named, chords.flat().filter(isNamed).map(it => it.name), "sung, in order")
    for (const versions of chords) {
      const briefestNamed = Math.min(...versions.filter(isNamed).map(it => it.fifths))
      const mayGo = ({ fifths }) => versions.length > 2 && fifths <= briefestNamed
      assert.ok(versions.some(isNamed), `${versions[0].name} has none of its names`)
      for (const it of versions) assert.ok(isNamed(it) || mayGo(it), `${it.name} is left out`)
    }
  }
})

// A chord that takes over from one that's removed isn't a rewriting of it, so however many do that,
// all are named, in smaller letters.
await withPage({ setUps: sheetSetUps }, async page => {
  await page.openScene("Still Water")
  await page.applyLine("Cm7b5 Fm7b5 Bbm7b5 Ebm7b5")
  const sung = ["Cm7♭5"]
  await page.swim(0.3)
  while (sung.length < 20) {
    sung.push(await page.run(editPlaying, "Remove chord"))
    await page.press("Add chord")
    await page.swim(0.3)
  }

  assert.deepEqual((await namesOn(page, await saveScore(page))).map(it => it.text), sung)
  assert.ok(parseFloat(await page.run(() => words.at(-1).font)) < 30)
})

#!/usr/bin/env node
// Listens to the first scene as it splits and reunites. The sea is moved on by hand, and held still
// while each moment is heard, in stereo and with its echo.
import assert from "node:assert/strict"
import { holdTheSea, until, withPage } from "./browser.mjs"
import { earFiles, installEar, levelOf, levelsOf, notesIn, record, strikesOn } from "./ear.mjs"

await withPage({ setUps: [holdTheSea, installEar], files: earFiles }, async page => {
  const notes = async () => notesIn(await record(page, 1))

  async function sidesOf(...names) {
    const recording = await record(page, 1)
    return names.map(name => levelsOf(name, recording)).map(({ left, right }) => {
      return left > right + 6 ? "left" : right > left + 6 ? "right" : "middle"
    })
  }

  await page.press("Listen")
  await until("the school starts in unison", notes, ["D3"])

  const start = levelsOf("D3", await record(page, 2))
  assertNear(start.left - start.right, 0, 0.5, "the lean of a school that's in the middle")

  // At 66 beats a minute, the second beat comes after 0.9 seconds and the third after 1.8.
  await record(page, 2)
  const strikes = []
  for (let i = 0; i < 4; i++) {
    strikes.push(strikesOn("D4", await record(page, 1.5, () => page.swim(0.5))))
  }
  assert.deepEqual(strikes, [0, 1, 0, 1], "a bell rings on each beat, and not between them")

  await page.swim(5)
  await until("a split takes the third of Dadd9", notes, ["D3", "F♯4"])
  assert.deepEqual(await page.texts(".voices b"), ["D3", "F♯4"])

  await page.swim(2)
  await until("both voices move to Bm7, and a third takes its seventh", notes, ["B2", "A3", "D4"])
  assert.deepEqual(await page.texts(".voices b"), ["B2", "D4", "A3"])
  assert.deepEqual(await page.texts(".voices .size"), ["66 fish", "62 fish", "16 fish"])

  const across = await page.run(() => {
    return [...document.querySelectorAll(".note-tag")].map(tag => parseFloat(tag.style.left))
  })
  assert.ok(across[0] < 40 && across[1] > 60, `the groups are at ${across} percent of the sea`)
  await until("each is heard from its own side", () => sidesOf("B2", "D4"), ["left", "right"])

  // A quarter of the fish have a quarter of the power, which is 6 decibels less.
  const full = await record(page, 2)
  assertNear(levelsOf("D4", full).both - levelsOf("A3", full).both, 6, 1.5, "a large group's lead")

  // Half the volume is a quarter of the amplitude, which is 12 decibels less.
  await page.set("Volume", 45)
  await record(page, 2)
  assertNear(levelOf(full) - levelOf(await record(page, 2)), 12, 1.5, "the drop at half volume")

  for (const name of ["Remove diver 1", "Remove diver 2"]) await page.press(name)
  await page.swim(14)
  await until("with the divers gone, it's in unison on the root of Asus4", notes, ["A2"])
})

function assertNear(decibels, expected, margin, what) {
  assert.ok(Math.abs(decibels - expected) < margin, `${what} is ${decibels} dB, not ${expected}`)
  console.log(`ok: ${what} is ${decibels.toFixed(1)} dB`)
}

#!/usr/bin/env node
// Pastes a megabyte into Type chords in the built page, and listens to what's then sung.
import { until, withPage } from "./browser.mjs"
import { earFiles, installEar, notesIn, record } from "./ear.mjs"

await withPage({ setUps: [installEar], files: earFiles }, async page => {
  const notes = async () => notesIn(await record(page, 0.5))
  const reason = () => page.texts(".typing [role=alert]")

  await page.press("Listen")
  await page.openScene("Still Water")
  await page.applyLine(`${"Am7 ".repeat(250_000)}X`)
  await until("the last word is quoted", reason, ["“X” can't be read as a chord."])
  await page.applyLine("Am7 ".repeat(250_000))
  await until("there are too many", reason, ["That's too many chords: eight is the most."])
  await until("the sea is heard meanwhile", async () => (await notes()).length > 0, true)

  await page.applyLine(`${" | ,".repeat(250_000)}d#m`)
  await until("the one chord is applied", () => page.texts(".chord"), ["E♭m"])
  await until("the school sings its root", notes, ["D♯3"])
})

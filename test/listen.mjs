#!/usr/bin/env node
// Page tests can't hear. This listens to the built page as it plays in real time, and to each way
// of silencing it.
import { until, withPage } from "./browser.mjs"
import { earFiles, installEar, notesIn, record } from "./ear.mjs"

await withPage({ setUps: [installEar], files: earFiles }, async page => {
  const notes = async () => notesIn(await record(page, 0.5))
  const isSinging = async () => (await notes()).length > 0

  await page.press("Listen")
  await page.openScene("Still Water")
  await until("the school sings the first root", notes, ["C3"])
  await page.press("Pause")
  await until("a paused sea is silent", notes, [])
  await page.press("Play")
  await until("it goes on to the second root", notes, ["A2"])

  await page.hide()
  await until("a hidden tab is silent", notes, [])
  await page.show()
  await until("it sings again when it's shown", isSinging, true)

  await page.set("Volume", 0)
  await until("no volume is silence", notes, [])
  await page.set("Volume", 100)
  await until("it sings again when that's turned up", isSinging, true)

  await page.press("Mute")
  await until("a muted sea is silent", notes, [])
})

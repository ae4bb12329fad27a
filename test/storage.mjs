#!/usr/bin/env node
// A page test's full storage refuses every save, but a browser's takes one that's no larger than
// what it replaces. This fills the real thing, and sees that no saved piece is lost.
import assert from "node:assert/strict"
import { until, withPage } from "./browser.mjs"

// A set-up for the page.
function addTools() {
  // Fills the site's storage, but for so many characters.
  window.leaveRoom = room => {
    let [fits, tooLong] = [0, 8_000_000]
    while (tooLong - fits > 1) {
      const size = (fits + tooLong) >> 1
      try {
        localStorage.setItem("filler", "x".repeat(size))
        fits = size
      } catch {
        tooLong = size
      }
    }
    localStorage.setItem("filler", "x".repeat(Math.max(0, fits - room)))
  }

  // Opens a link to a piece with one chord and no divers.
  window.openLink = (root, quality) => {
    const progression = { entries: [{ id: 0, chord: { root, quality } }], chord_beats: 8 }
    const text = btoa(JSON.stringify({ divers: [], progression, tempo: 60 }))
    location.hash = `piece=${text.replaceAll("=", "")}`
  }
}

const shows = (page, chords, tempo, divers) => until(
  `${chords} is playing at ${tempo}`,
  () => Promise.all([".chord", ".tempo span", ".divers .buoy"].map(page.texts))
    .then(([names, [bpm], buoys]) => [names.join(" "), bpm, buoys.length]),
  [chords, `${tempo} bpm`, divers],
)

async function composeAndFill(page) {
  await page.applyLine("Em A7")
  await page.set("Tempo", 91)
  await shows(page, "Em A7", 91, 2)
  await page.run(() => leaveRoom(0))
}

const isWarned = async page => /isn't being saved/.test(await page.texts("[role=alert]"))

for (const chords of ["C Am F G", "D"]) {
  for (const isFreed of [false, true]) {
    await withPage({ setUps: [addTools] }, async page => {
      await composeAndFill(page)
      if (chords === "D") await page.run(() => openLink(2, "major"))
      else await page.openScene("Still Water")
      await shows(page, chords, 60, 0)
      await page.set("Tempo", 70)
      await shows(page, chords, 70, 0)
      assert.equal(await page.run(() => JSON.parse(localStorage.piece).tempo), 91)
      await until("the page says that this one isn't being saved", () => isWarned(page), true)
      if (!isFreed) {
        await page.reload()
        return shows(page, "Em A7", 91, 2)
      }

      await page.run(() => localStorage.removeItem("filler"))
      await page.set("Tempo", 72)
      await until("the warning goes", () => isWarned(page), false)
      await page.reload()
      await shows(page, chords, 72, 0)
      await page.press("Scenes")
      const earlier = () => page.texts(".earlier :is(b, small)")
      await until("it's listed once", earlier, ["Em A7", "Yours, with 2 divers at 91 bpm"])
    })
  }
}

// Removing the saved piece makes room for the other, with nothing else freed.
await withPage({ setUps: [addTools] }, async page => {
  const warnings = () => page.texts(".unsaved")
  await composeAndFill(page)
  await page.openScene("Still Water")
  await page.set("Tempo", 70)
  await until("the page says that this one isn't being saved", () => isWarned(page), true)
  await page.press("Scenes")
  for (const button of [".earlier .remove", "dialog .danger"]) await page.click(button)
  await until("the warning goes", warnings, [])
  await page.reload()
  await shows(page, "C Am F G", 70, 0)
  await page.press("Scenes")
  await until("only the scenes are listed", async () => (await page.texts(".scene")).length, 5)
})

function refuseStorage() {
  Object.defineProperty(window, "localStorage", {
    get() { throw new DOMException("Access is denied.", "SecurityError") },
  })
}

await withPage({ setUps: [refuseStorage] }, async page => {
  for (const [title, chords, tempo, divers] of [
    ["Slow Tide", "Fmaj7 Cadd9", 54, 1],
    ["Carousel", "C6 E7 Am7 Fmaj7 Dm7 G7", 76, 3],
    ["Night Dive", "Cm7 A♭maj7 E♭add9 B♭sus4 Gm", 58, 4],
    ["Still Water", "C Am F G", 60, 0],
    ["First Light", "Dadd9 Bm7 Gmaj7 Asus4", 66, 2],
  ]) {
    await page.openScene(title)
    await shows(page, chords, tempo, divers)
    await page.set("Tempo", 91)
    await shows(page, chords, 91, divers)
  }

  for (const name of ["Undo", "Undo"]) await page.press(name)
  await shows(page, "C Am F G", 91, 0)
  await page.openScene("Fmaj7 Cadd9")
  await shows(page, "Fmaj7 Cadd9", 91, 1)
})

// This runs in the page. It makes moves at random while the room comes and goes, and returns what
// was stored and shown after each.
async function wander(seed, count) {
  const below = limit => (seed = (seed * 48271) % 2147483647) % limit
  const all = selector => [...document.querySelectorAll(selector)]
  const settle = () => new Promise(resolve => setTimeout(resolve, 5))
  async function click(element) {
    element?.click()
    await settle()
  }

  async function openFromMenu(pick) {
    await click(all(".scenes")[0])
    await click(pick(all(".scene")))
  }

  function setTempo(tempo) {
    const slider = all("[aria-label=Tempo]")[0]
    slider.value = tempo
    slider.dispatchEvent(new Event("input", { bubbles: true }))
  }

  const moves = {
    open: () => openFromMenu(items => items[below(items.length)]),
    link: () => openLink(below(12), ["seventh", "minor", "sixth"][below(3)]),
    tempo: () => setTempo(77 + below(23)),
    grow: () => click(all(".divers > header button")[0]),
    shrink: () => click(all("[aria-label^='Remove diver']")[0]),
    undo: () => click(all("[aria-label=Undo]")[0]),
    redo: () => click(all("[aria-label=Redo]")[0]),
    room: () => leaveRoom([0, 0, 200, 900, 2500][below(5)]),
  }

  const log = []
  async function note(move) {
    await settle()
    log.push({
      move,
      piece: localStorage.piece,
      shelf: JSON.parse(localStorage.shelf ?? "{}").pieces?.map(it => JSON.stringify(it)) ?? [],
      chords: all(".chord").map(it => it.textContent).join(" "),
      tempo: Number(all("[aria-label=Tempo]")[0].value),
      divers: all(".divers li").length,
      isShared: location.hash.includes("piece"),
      isWarned: all("[role=alert]").some(it => it.textContent.includes("saved")),
    })
  }

  for (const scene of [4, 3, 2, 1, 0]) {
    await openFromMenu(items => items[scene])
    await note("scene")
  }

  const choices = [...Object.keys(moves), "open", "tempo", "undo"]
  for (let i = 0; i < count; i++) {
    const move = choices[below(choices.length)]
    await moves[move]()
    await note(move)
  }

  localStorage.removeItem("filler")
  setTempo(41)
  await note("tempo")
  await click(all(".scenes")[0])
  return { log, listed: all(".earlier").length }
}

for (const seed of [11, 222, 3333]) {
  await withPage({ setUps: [addTools] }, async page => {
    await page.press("Pause")
    const { log, listed } = await page.run(wander, seed, 200)
    const scenes = log.slice(0, 5).map(it => it.piece)

    // No edit here changes the chords, so they show which piece it is.
    const chordsOf = piece => log.find(it => it.piece === piece).chords
    for (let i = 5; i < log.length; i++) {
      const [before, after] = [log[i - 1], log[i]]
      const what = `seed ${seed}, move ${i} (${after.move})`
      const isRewritten = !["open", "link", "room"].includes(after.move) && !before.isShared
        && [before, after].every(it => it.chords === chordsOf(before.piece))
      const isSafe = [after.piece, ...after.shelf, ...scenes].includes(before.piece)
      assert.ok(isSafe || isRewritten, `${what} lost the saved piece`)
      assert.ok(before.shelf.every(it => after.shelf.includes(it)), `${what} lost an earlier piece`)

      const { tempo, divers } = JSON.parse(after.piece)
      const isSaved = chordsOf(after.piece) === after.chords
        && tempo === after.tempo && divers.length === after.divers
      assert.ok(isSaved || after.isShared || after.isWarned, `${what} wasn't saved, or said not to be`)
    }

    assert.ok(log.some(it => it.isWarned), "the room ran out")
    const { isWarned, shelf } = log.at(-1)
    assert.deepEqual([isWarned, shelf.length], [false, listed], "with room, a change saves it all")
    assert.equal(new Set(shelf).size, listed)
  })
}

#!/usr/bin/env node
// A group's size and position set its loudness and stereo place, so whatever lies between the synth
// and the speakers has to treat every note alike. This sends a click through it on each side.
import assert from "node:assert/strict"
import { holdTheSea, until, withPage } from "./browser.mjs"
import { earFiles, gainAt, installEar, record } from "./ear.mjs"

// A set-up for the page. All that it connects the synth to is connected to `probe` instead.
function replaceTheSynth() {
  const connect = AudioNode.prototype.connect
  AudioNode.prototype.connect = function (...args) {
    const isSynth = this instanceof AudioWorkletNode
    return connect.apply(isSynth ? (window.probe ??= new GainNode(this.context)) : this, args)
  }
}

// This runs in the page.
function click(channel) {
  const { context } = probe
  const buffer = context.createBuffer(2, 128, context.sampleRate)
  buffer.getChannelData(channel)[0] = 1
  const source = new AudioBufferSourceNode(context, { buffer })
  source.connect(probe)
  source.start()
}

// From the lowest that a voice can sing to the highest.
const notes = Array.from({ length: 48 }, (_, i) => 43 + i)

await withPage({ setUps: [holdTheSea, installEar, replaceTheSynth], files: earFiles }, async page => {
  await page.press("Listen")
  await until("the speakers are on", () => page.run(() => tape.left.length > 0), true)
  const fromLeft = await record(page, 4, () => page.run(click, 0))
  const fromRight = await record(page, 4, () => page.run(click, 1))
  const strays = [...fromLeft.right, ...fromRight.left]
  assert.ok(strays.every(sample => Math.abs(sample) < 1e-6), "a sound crosses to the other side")

  const gains = notes.map(note => {
    const left = gainAt(note, fromLeft.left, fromLeft.rate)
    const right = gainAt(note, fromRight.right, fromRight.rate)
    assert.ok(Math.abs(left - right) < 0.1, `note ${note} leans left by ${left - right} dB`)
    return left
  })

  // A group with twice the fish is 3 decibels louder, and no choice of notes should undo that.
  const spread = Math.max(...gains) - Math.min(...gains)
  assert.ok(spread < 3, `one note is made ${spread} dB louder than another`)
  console.log(`ok: no note leans, and their levels are within ${spread.toFixed(1)} dB`)
})

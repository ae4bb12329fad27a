// Records all that the page sends to the speakers, and works out what's in it.
import { setTimeout as sleep } from "node:timers/promises"

// This runs on the audio thread, so it misses no sample even if the page is busy.
function recorder() {
  registerProcessor("recorder", class extends AudioWorkletProcessor {
    process([channels]) {
      const silence = new Float32Array(128)
      this.port.postMessage([channels[0] ?? silence, channels[1] ?? silence])
      return true
    }
  })
}

export const earFiles = { "/recorder.js": `(${recorder})()` }

// A set-up for the page. It keeps a tape for each side.
export function installEar() {
  const connect = AudioNode.prototype.connect
  let ear
  window.tape = { rate: 0, left: [], right: [] }
  AudioNode.prototype.connect = function (target, ...rest) {
    if (target instanceof AudioDestinationNode) {
      connect.call(this, ear ??= startRecording(this.context))
    }
    return connect.call(this, target, ...rest)
  }

  function startRecording(context) {
    const input = new GainNode(context, { channelCount: 2, channelCountMode: "explicit" })
    tape.rate = context.sampleRate
    context.audioWorklet.addModule("/recorder.js").then(() => {
      const node = new AudioWorkletNode(context, "recorder", { numberOfOutputs: 0 })
      connect.call(input, node)
      node.port.onmessage = ({ data: [left, right] }) => {
        tape.left.push(...left)
        tape.right.push(...right)
      }
    })
    return input
  }
}

// What's played from now until so many seconds after `during` has finished.
export async function record(page, seconds, during = async () => {}) {
  const recorded = () => page.run(() => tape.left.length)
  const start = await recorded()
  await during()
  const finish = await recorded()
  const isLongEnough = (from, seconds) => tape.left.length > from + seconds * tape.rate
  for (const end = Date.now() + 40_000; !(await page.run(isLongEnough, finish, seconds)); ) {
    if (Date.now() > end) throw new Error("nothing is playing through the speakers")
    await sleep(50)
  }

  return page.run(start => {
    return { rate: tape.rate, left: tape.left.slice(start), right: tape.right.slice(start) }
  }, start)
}

const decibels = power => 10 * Math.log10(power)

// In decibels, as all levels here are.
export function levelOf({ left, right }) {
  const energy = left.reduce((sum, sample, i) => sum + sample ** 2 + right[i] ** 2, 0)
  return decibels(energy / left.length)
}

const hertzOf = note => 440 * 2 ** ((note - 69) / 12)

// The amplitude and phase of one frequency in the samples, as a point in the plane.
function phasor(samples, rate, hertz, from = 0, count = samples.length) {
  let [x, y] = [0, 0]
  for (let i = from; i < from + count; i++) {
    const sample = samples[i] * (1 - Math.cos((2 * Math.PI * (i - from)) / count))
    x += sample * Math.cos((2 * Math.PI * hertz * i) / rate)
    y += sample * Math.sin((2 * Math.PI * hertz * i) / rate)
  }
  return [(2 * x) / count, (2 * y) / count]
}

// A quarter of a second is long enough to tell notes apart, and too short to hear the vibrato.
function powerAt(note, samples, rate) {
  const count = Math.round(rate / 4)
  const powers = []
  for (let from = 0; from + count <= samples.length; from += count) {
    powers.push(Math.hypot(...phasor(samples, rate, hertzOf(note), from, count)) ** 2)
  }
  return powers.reduce((a, b) => a + b) / powers.length
}

const names = ["C", "C♯", "D", "D♯", "E", "F", "F♯", "G", "G♯", "A", "A♯", "B"]
const nameOf = note => names[note % 12] + (Math.floor(note / 12) - 1)
const allNotes = Array.from({ length: 60 }, (_, i) => 36 + i)
const noteNamed = name => allNotes.find(note => nameOf(note) === name)

// The level of one note on each side, and on both together.
export function levelsOf(name, { left, right, rate }) {
  const [a, b] = [left, right].map(samples => powerAt(noteNamed(name), samples, rate))
  return { left: decibels(a), right: decibels(b), both: decibels(a + b) }
}

// How much louder a held note would be made by whatever turned one click into these samples.
export function gainAt(note, samples, rate) {
  const step = (2 * Math.PI * hertzOf(note)) / rate
  const [x, y] = [Math.cos, Math.sin].map(wave => {
    return samples.reduce((sum, sample, i) => sum + sample * wave(step * i), 0)
  })
  return decibels(x ** 2 + y ** 2)
}

// The names of the notes that stand out, from the lowest up, without their overtones.
export function notesIn(recording) {
  if (levelOf(recording) < -90) return []
  const { left, right, rate } = recording
  const levels = allNotes.map(it => decibels(powerAt(it, left, rate) + powerAt(it, right, rate)))
  const found = []
  for (const [i, note] of allNotes.entries()) {
    const isPeak = levels[i] > Math.max(levels[i - 1], levels[i + 1], Math.max(...levels) - 30)
    if (isPeak && !found.some(lower => isOvertone(note, lower))) found.push(note)
  }
  return found.map(nameOf)
}

function isOvertone(note, lower) {
  const harmonic = Math.round(hertzOf(note) / hertzOf(lower))
  return harmonic > 1 && Math.abs(lower + 12 * Math.log2(harmonic) - note) < 0.6
}

// How many times a bell is struck on this note. A held voice only drifts, so a sudden change from
// one thirtieth of a second to the next is a strike. In unison those measure about 0.02 and 0.08.
export function strikesOn(name, { left, right, rate }) {
  const samples = left.map((sample, i) => sample + right[i])
  const count = Math.round(rate / 30)
  const at = from => phasor(samples, rate, hertzOf(noteNamed(name)), from, count)
  let strikes = 0
  for (let from = 0; from + 2 * count <= samples.length; from += count >> 2) {
    const [[x, y], [nextX, nextY]] = [at(from), at(from + count)]
    if (Math.hypot(nextX - x, nextY - y) > 0.05) {
      strikes += 1
      from += 3 * count
    }
  }
  return strikes
}

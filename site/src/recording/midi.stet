// Writes a transcript as a Standard MIDI File. A tick is a pulse, so no time has to be rounded.
import ../music/chord { Seat }
import ../music/spelling { plain_chord_name }
import ../music/time { beat }
import ./part { Part }
import ./plan { Plan }
import ./transcript { Transcript }

// The file counts channels and programs from 0, so these are channel 10 and program 53.
const drum_channel = 9
const choir_aahs: u8 = 52

const velocity: u8 = 100
const release_velocity: u8 = 64

// Four quarter notes to a bar, with a click on each, and eight 32nd notes in a quarter.
const four_four: List<u8> = [4, 2, 24, 8]

table Status     | code: u8 {
  note_off       | 0x80
  note_on        | 0x90
  control_change | 0xb0
  program_change | 0xc0
}

table Meta       | code: u8 {
  track_name     | 0x03
  marker         | 0x06
  end_of_track   | 0x2f
  tempo          | 0x51
  time_signature | 0x58
}

data Event { at: Int, bytes: List<u8> }

pub fn midi_file(transcript: Transcript) -> List<u8> {
  plan = transcript.recorded.plan
  sung = transcript.parts.filter(part => not part.notes.is_empty())
  var header = List<u8>()

  // Type 1 has tracks that play together.
  for field in [1, 1 + sung.size, beat] { header.put_be16(u16(field)) }
  chunk("MThd", header)
    + track(conductor_events(plan), plan.end())
    + sung.flat_map(part => track(part_events(part), plan.end()))
}

fn conductor_events(plan: Plan) -> List<Event> {
  var microseconds_a_beat = List<u8>()
  microseconds_a_beat.put_be32(u32((60_000_000 + plan.piece.tempo / 2) / plan.piece.tempo))
  markers = List.filled_by(plan.chord_count(), i => {
    at = i * plan.chord_pulses()
    meta(at, :marker, plain_chord_name(plan.chord_at(at)))
  })

  [
    meta(0, :track_name, "A Chord of Snappers"),
    meta(0, :time_signature, four_four),
    meta(0, :tempo, microseconds_a_beat[1..]),
  ] + markers
}

// The sort is stable. So at any one tick, a note ends, the controllers are set, and the next
// starts.
fn part_events(part: Part) -> List<Event> {
  seat = part.seat
  var events: List<Event> = [
    meta(0, :track_name, if seat == 0 { "Root" } else { "Part {seat + 1}" }),
    message(0, :program_change, seat, [choir_aahs]),
  ]

  for note in part.notes {
    events.push(message(note.until, :note_off, seat, [u8(note.pitch), release_velocity]))
  }

  for it in part.settings {
    events.push(message(it.at, :control_change, seat, [it.controller.number, it.value]))
  }

  for note in part.notes {
    events.push(message(note.from, :note_on, seat, [u8(note.pitch), velocity]))
  }

  events.sorted_by(event => event.at)
}

fn message(at: Int, status: Status, seat: Seat, values: [u8]) -> Event {
  Event { at, bytes: [status.code | channel_of(seat)] + values }
}

fn channel_of(seat: Seat) -> u8 {
  u8(if seat < drum_channel { seat } else { seat + 1 })
}

fn meta(at: Int, kind: Meta, contents: [u8]) -> Event {
  Event { at, bytes: concat([[0xff, kind.code], variable_length(contents.size), contents]) }
}

fn track(events: [Event], end: Int) -> List<u8> {
  var body = List<u8>(), now = 0
  for event in events + [meta(end, :end_of_track, [])] {
    body.extend(variable_length(event.at - now))
    body.extend(event.bytes)
    now = event.at
  }

  chunk("MTrk", body)
}

fn chunk(kind: Str, body: [u8]) -> List<u8> {
  var bytes = kind.bytes.list()
  bytes.put_be32(u32(body.size))
  bytes + body
}

// Seven bits to a byte, from the highest down. Every byte but the last has its top bit set.
fn variable_length(number: Size) -> List<u8> {
  var bytes: List<u8> = [u8(number % 128)], rest = number / 128
  while rest > 0 {
    bytes.insert(0, u8(128 + rest % 128))
    rest /= 128
  }

  bytes
}

import json
import ../piece { Diver, Piece }
import ../scenes { Scene }
import ../sea/route { Route }
import ../sea/vector { Vector }
import ./midi { midi_file }
import ./plan { Plan }
import ./transcript { Transcript }
import ./wav { Tape }

pub fn transcript_of(piece: Piece, times: Int) -> Transcript {
  var transcript = Transcript(Plan(piece, times))
  while not transcript.recorded.is_over() { transcript.advance(100) }
  transcript
}

pub fn midi_of(piece: Piece, times: Int) -> List<u8> { midi_file(transcript_of(piece, times)) }

pub fn wav_of(piece: Piece, times: Int) -> List<u8> {
  var tape = Tape(json.encode(Plan(piece, times)))
  while tape.progress() < 1.0 { tape.add_reel() }
  var file = tape.header()
  for i in 0..tape.reel_count() { file.extend(tape.reel_bytes(i)) }
  file
}

// Few pieces have so many voices at once. A search found these, and they get there by twice
// through.
pub fn piece_with_fifteen_places() -> Piece {
  frantic_piece([
    (600, 170, -440, 90), (760, 450, 150, 240), (500, 250, 330, 160), (770, 390, 290, 140),
    (470, 330, 490, 70),
  ])
}

pub fn piece_with_sixteen_places() -> Piece {
  frantic_piece([
    (570, 190, -410, 80), (700, 470, 150, 270), (480, 260, 350, 180), (760, 390, 320, 140),
    (450, 320, 460, 80),
  ])
}

fn frantic_piece(ovals: [(Int, Int, Int, Int)]) -> Piece {
  var piece = Scene.still_water.piece()
  piece.tempo = 100
  for i, (x, y, half_width, half_height) in ovals {
    piece.add_diver(Route.oval(Vector { x: F64(x), y: F64(y) }, F64(half_width), F64(half_height)))
    piece.replace_diver(Diver { ..piece.divers[i], lap_beats: 8 })
  }

  piece
}

// The rest reads a MIDI file back, from the standard and with none of the writer's code.
pub data MidiNote { pitch: Int, from: Int, until: Int }
pub data Control { at: Int, number: Int, value: Int }
pub data MetaEvent { at: Int, kind: Int, contents: List<u8> }

pub data Track {
  metas: List<MetaEvent> = [],
  channels: Set<Int> = Set(),
  programs: List<Int> = [],
  notes: List<MidiNote> = [],
  controls: List<Control> = [],
  end: Int = 0,
}

// The time and the words of each meta event of one kind.
pub fn Track.texts(self, kind: Int) -> List<(Int, Text)> {
  @metas.filter(it => it.kind == kind).map(it => (it.at, it.contents.utf8_lossy()))
}

pub fn Track.name(self) -> Text { @texts(3)[0].1 }

pub fn Track.pitch_at(self, tick: Int) -> Int? {
  @notes.first_where(note => note.from <= tick < note.until)?.pitch
}

pub fn Track.control_at(self, number: Int, tick: Int) -> Int? {
  @controls.last_where(it => it.number == number and it.at <= tick)?.value
}

// It has to be of type 1, with 1,800 ticks to a beat.
pub fn read_midi(file: [u8]) -> List<Track> {
  expect file.starts_with("MThd") and file.be32(4) == 6
  expect file.be16(8) == 1 and file.be16(12) == 1800
  var tracks = List<Track>(), at = 14
  while at < file.size {
    expect file[at..].starts_with("MTrk")
    end = at + 8 + Int(file.be32(at + 4) else panic("a chunk has a size"))
    tracks.push(read_track(file[at + 8..end]))
    at = end
  }

  expect file.be16(10) == u16(tracks.size)
  tracks
}

// Only one note may sound at a time, at a velocity of 100, just after both controllers are set.
fn read_track(bytes: [u8]) -> Track {
  var track = Track {}, at = 0, sounding: (Int, Int)? = none
  while at < bytes.size {
    track.end += read_number(bytes, edit at)
    (now, status, first) = (track.end, Int(bytes[at]), Int(bytes[at + 1]))
    at += 2
    if status == 0xff {
      size = read_number(bytes, edit at)
      track.metas.push(MetaEvent { at: now, kind: first, contents: bytes[at..at + size] })
      at += size
      continue
    }

    track.channels.add(status % 16 + 1)
    if status / 16 == 0xc {
      track.programs.push(first + 1)
      continue
    }

    second = Int(bytes[at])
    at += 1
    expect first < 128 and second < 128
    match status / 16 {
      0xb => track.controls.push(Control { at: now, number: first, value: second })
      0x9 => {
        expect sounding is none and second == 100
        expect [10, 11].all(n => track.controls.any(it => it.at == now and it.number == n))
        sounding = (first, now)
      }
      0x8 => {
        (pitch, from) = sounding.take() else panic("only a note that's sounding can end")
        expect pitch == first and from < now
        track.notes.push(MidiNote { pitch, from, until: now })
      }
      else => panic("no other kind of message is expected")
    }
  }

  expect sounding is none and bytes.ends_with([0xff, 0x2f, 0])
  track
}

fn read_number(bytes: [u8], edit at: Int) -> Int {
  var number = 0
  loop {
    byte = Int(bytes[at])
    at += 1
    number = number * 128 + byte % 128
    if byte < 128 { return number }
  }
}

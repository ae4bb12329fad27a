// All that's sung from one seat, as the notes and controllers of a MIDI track.
import ../music/chord { Note, Seat }
import ../music/tone { Tone }
import ./take { Span }

pub data SungNote { pitch: Note, from: Int, until: Int } where from < until

pub table Controller | number: u8 {
  expression         | 11
  pan                | 10
}

pub data Setting { at: Int, controller: Controller, value: u8 }

pub type Part {
  pub readonly seat: Seat,
  pub readonly notes: List<SungNote> = [],
  pub readonly settings: List<Setting> = [],
}

pub fn Part.new(seat: Seat) -> Part { Part { seat } }

pub spec fn Part.sounds(self, pitch: Int, pulse: Int) -> Bool {
  any note in @notes { note.pitch == pitch and note.from <= pulse < note.until }
}

// It sounds as `before` did, and through the span, it also sounds what's sung from its seat.
pub spec fn Part.is_next_after(self, before: Part, span: Span, tones: [Tone]) -> Bool {
  @seat == before.seat and every pitch: Int {
    every pulse: Int {
      is_sung = any tone in tones { tone.seat == @seat and tone.note == pitch }
      @sounds(pitch, pulse)
        == (before.sounds(pitch, pulse) or (is_sung and span.from <= pulse < span.until))
    }
  }
}

// `tones` are all that sound through the span. In a tie for a seat, the first sets the controllers.
pub fn Part.hear(edit self, span: Span, tones: [Tone]) {
  proved require every a in tones {
    every b in tones { a.seat != b.seat or a.note == b.note }
  }

  claim @is_next_after(old self, span, tones)

  in_seat = tones.filter(tone => tone.seat == @seat)
  lead = in_seat.max_by(tone => tone.size) else return
  if edit @notes.last() is some(last) and last.until == span.from and last.pitch == lead.note {
    last.until = span.until
  } else {
    @notes.push(SungNote { pitch: lead.note, from: span.from, until: span.until })
  }

  @set_controllers(span.from, lead)
}

// Each note begins with both, so it plays the same if it's moved or copied in a sequencer.
fn Part.set_controllers(edit self, at: Int, tone: Tone) {
  is_new_note = @notes.last()?.from == at
  for controller in Controller.all {
    value = controller.value_for(tone)
    current = @settings.last_where(setting => setting.controller == controller)?.value
    if is_new_note or current != value { @settings.push(Setting { at, controller, value }) }
  }
}

// General MIDI's loudness is the square of the expression.
fn Controller.value_for(self, tone: Tone) -> u8 {
  exact = match self {
    :expression => 127.0 * tone.loudness().sqrt()
    :pan => 64.0 + 63.0 * tone.pan()
  }

  u8(exact.round().to_int() else panic("a tone's size and place are numbers"))
}

// Makes a take's sound with the page's own synth and echo, and writes it as a WAV file. In the
// page, what's exported runs as Wasm, which is ten times as fast and gives the same answers.
import json
import math { pi }
import ../audio/echo { Echo, hall, sample_rate }
import ../audio/synth { Synth }
import ../music/time { steps_per_second }
import ./plan { Plan }
import ./take { Take }

pub const fade_seconds = 4

const peak_decibels = -1.0
const full_scale = 32_767.0
const fade_frames = fade_seconds * sample_rate

// The synth glides once a block, so it's given the same blocks that a browser gives it.
const block_frames = 128

// The sound is made, kept and handed over in reels, so that it's never copied all at once.
const reel_frames = 750 * block_frames

// In a reel, left and right take turns. `frames` counts the pairs in all of them.
pub unique type Tape {
  recorded: Take,
  synth: Synth,
  echo: Echo,
  reels: List<List<F32>> = [],
  frames: Int = 0,
  peak: F64 = 0.0,
}

// A type with private parts can't be passed to Wasm, so the plan comes as JSON.
export fn Tape.new(plan_json: Str) -> Tape {
  plan = json.try_decode<Plan>(plan_json) else panic("a plan comes back from its JSON")
  rate = F64(sample_rate)
  Tape { recorded: Take(plan), synth: Synth(rate), echo: Echo(hall(rate), reel_frames) }
}

fn Tape.frame_at(self, pulse: Int) -> Int {
  pulse * sample_rate / (@recorded.plan.piece.tempo * steps_per_second)
}

fn Tape.total_frames(self) -> Int { @frame_at(@recorded.plan.end()) + fade_frames }

// From 0 to 1.
export fn Tape.progress(self) -> F64 { F64(@frames) / F64(@total_frames()) }

export fn Tape.add_reel(edit self) {
  frames_left = @total_frames() - @frames
  frames = min(reel_frames, frames_left)
  var reel = List.filled(2 * frames, F32(0.0))
  for start in 0..frames by block_frames {
    @cue_synth_up_to(@frames + start)
    @synth.fill(edit reel[2 * start..2 * min(start + block_frames, frames)])
  }

  @echo.add_to(edit reel)
  for i, edit sample in reel {
    sample *= F32(fade(frames_left - 1 - i / 2))
    @peak = max(@peak, F64(sample).abs())
  }

  @reels.push(reel)
  @frames += frames
}

// Once the take is over, the synth is told nothing more, so its voices keep their last notes.
fn Tape.cue_synth_up_to(edit self, frame: Int) {
  while not @recorded.is_over() and @frame_at(@recorded.span().from) <= frame {
    @synth.follow(@recorded.cue())
    @recorded.step()
  }
}

// It's level at both of its ends, so neither can be heard.
fn fade(frames_to_go: Int) -> F64 {
  if frames_to_go >= fade_frames { return 1.0 }
  0.5 - 0.5 * (pi * F64(frames_to_go) / F64(fade_frames)).cos()
}

// The file is its header, and then each reel's bytes.
export fn Tape.header(self) -> List<u8> {
  (uncompressed, channels, bits) = (u16(1), u16(2), u16(16))
  frame_bytes = channels * bits / 8
  data_bytes = u32(@frames * frame_bytes)
  var bytes = "RIFF".bytes.list()
  bytes.put_le32(36 + data_bytes)
  bytes.extend("WAVEfmt ")
  bytes.put_le32(16)
  for field in [uncompressed, channels] { bytes.put_le16(field) }
  for field in [sample_rate, sample_rate * Int(frame_bytes)] { bytes.put_le32(u32(field)) }
  for field in [frame_bytes, bits] { bytes.put_le16(field) }
  bytes.extend("data")
  bytes.put_le32(data_bytes)
  bytes
}

export fn Tape.reel_count(self) -> Size { @reels.size }

export fn Tape.reel_bytes(self, index: Size) -> List<u8> {
  // The scale isn't known until the last peak has been heard.
  require @frames == @total_frames()

  scale = full_scale * 10.0.pow(peak_decibels / 20.0) / @peak
  var bytes = List<u8>()
  bytes.put_le16s(@reels[index], sample => {
    u16.wrap((F64(sample) * scale).round().to_int() else panic("the root is always heard"))
  })

  bytes
}

import test_tabs { BrowserTab, becomes_true, css, wait }
import ../helpers { chord_names, copied_link, link_to, open_page, pick_scene, piece_of }
import ../recording/helpers as files { MidiNote, midi_of, read_midi, wav_of }
import ../scenes { Scene }

with test_tabs

const times_field = "Times through the chords"

fn offered(tab: BrowserTab) -> List<Text> { tab.texts(css(".choices option")) }
fn one_to(last: Size) -> List<Text> { List.filled_by(last, i => "{i + 1}") }

fn start(tab: BrowserTab, format: Str, times: Int) {
  tab.click("Save recording")
  tab.click(format)
  tab.type(times_field, "{times}")
  tab.click("Save")
}

fn downloaded(tab: BrowserTab) -> List<u8> {
  expect becomes_true(1m, () => tab.is_visible("Save recording"))
  [file] = tab.downloads() else panic("there's one file")
  file.body
}

test "it offers as many times as fit in five minutes, and says how long they last" {
  tab = open_page()
  tab.click("Save recording")
  expect offered(tab) == one_to(10)
    and tab.is_visible("It lasts 0:29, and then fades for 4 seconds.")
  tab.type(times_field, "10")
  tab.click("MIDI")
  expect tab.is_visible("It lasts 4:51.")

  exact = open_page(address: link_to(piece_of(5, 4, 60)))
  exact.click("Save recording")
  exact.type(times_field, "15")
  expect offered(exact) == one_to(15)
    and exact.is_visible("It lasts 5:00, and then fades for 4 seconds.")

  longest = open_page(address: link_to(piece_of(8, 16, 40)))
  longest.click("Save recording")
  expect offered(longest) == ["1"]
    and longest.is_visible("It lasts 3:12, and then fades for 4 seconds.")
}

test "a choice that no longer fits becomes the most that does" {
  (tab, other) = (open_page(), open_page())
  tab.click("Save recording")
  tab.type(times_field, "10")
  other.type("Tempo", "40")
  wait(200ms)
  expect offered(tab) == one_to(6) and tab.value(times_field) == "6"
  expect tab.is_visible("It lasts 4:48, and then fades for 4 seconds.")
}

test "closing the dialog records nothing" {
  tab = open_page()
  tab.click("Save recording")
  if each(false, true) { tab.click("Cancel") } else { tab.press("escape") }
  wait(1s)
  expect tab.is_focused("Save recording") and tab.downloads().is_empty()
}

test "a MIDI file is of the piece as it was confirmed, from its start" {
  set_time_limit(2m)
  tab = open_page()
  wait(3s)
  start(tab, "MIDI", 2)
  tab.type("Tempo", "100")
  pick_scene(tab, "Carousel")
  tab.hide()
  expect tab.is_visible("Cancel recording")
  tracks = read_midi(downloaded(tab))
  expect tab.downloads()[0].name == "a-chord-of-snappers.mid"
  expect tracks[0].texts(6).map(it => it.1).join(" ")
    == "Dadd9 Bm7 Gmaj7 Asus4 Dadd9 Bm7 Gmaj7 Asus4"
  expect tracks[2].notes[0] == MidiNote { pitch: 66, from: 142 * 66, until: 8 * 1800 }
  expect tab.is_visible("Your recording is ready.")
}

test "a recording leaves a shared piece shared, and its performance where it was" {
  set_time_limit(2m)
  own = open_page()
  address = copied_link(own)
  pick_scene(own, "Slow Tide")
  own.close()
  tab = open_page(address: address)
  wait(6s)
  tab.click("Pause")
  before = (tab.texts(css(".voices li")), tab.attribute(css(".playhead"), "style"))
  start(tab, "MIDI", 1)
  expect read_midi(downloaded(tab))[0].texts(6)[0].1 == "Dadd9"
  expect (tab.texts(css(".voices li")), tab.attribute(css(".playhead"), "style")) == before
  expect tab.address() == address and tab.is_disabled("Undo") and tab.is_visible("Play")
  expect tab.is_visible("Listen") and chord_names(open_page()) == ["Fmaj7", "Cadd9"]
}

test "the page says so if a sixteenth place is left out, and not if there are fifteen" {
  set_time_limit(2m)
  is_too_many = each(false, true)
  piece = if is_too_many {
    files.piece_with_sixteen_places()
  } else {
    files.piece_with_fifteen_places()
  }

  tab = open_page(address: link_to(piece))
  start(tab, "MIDI", 2)
  expect read_midi(downloaded(tab)).size == 1 + 15
  expect tab.is_visible("MIDI has room for 15 parts, so later ones were left out.") == is_too_many
}

fn progress(tab: BrowserTab) -> F64 {
  tab.attribute(css("progress"), "value")?.to_float() else panic("the bar has a value")
}

test "a recording shows its progress, and the keys can cancel it and then make another" {
  set_time_limit(2m)
  tab = open_page()
  tab.press_in("Save recording", "enter")
  tab.press_in("WAV", "down")
  expect tab.is_checked("MIDI")
  tab.type(times_field, "10")
  tab.press_in("Save", "enter")
  wait(100ms)
  early = progress(tab)
  wait(100ms)
  expect 0.0 < early < progress(tab) < 0.5
  expect tab.is_focused("Cancel recording") and not tab.is_visible("Save recording")
  tab.press("enter")
  wait(3s)
  expect tab.is_visible("The recording was cancelled.") and tab.downloads().is_empty()
  expect tab.is_focused("Save recording") and tab.count(css("progress")) == 0

  start(tab, "MIDI", 1)
  expect read_midi(downloaded(tab))[0].end == 32 * 1800
}

// The files that these expect are made natively, and their own tests read and listen to them.
test "a WAV is the same from a sea that's being heard, or is paused and has never been" {
  set_time_limit(3m)
  tab = open_page()
  if each(false, true) {
    tab.click("Listen")
  } else {
    wait(20s)
    tab.click("Pause")
    tab.type("Volume", "0")
  }

  start(tab, "WAV", 1)
  expect downloaded(tab) == wav_of(Scene.first_light.piece(), 1)
  expect tab.downloads()[0].name == "a-chord-of-snappers.wav"
}

test "the page's fish haven't strayed from the tests' by the end of a long recording" {
  set_time_limit(3m)
  tab = open_page()
  pick_scene(tab, "Carousel")
  start(tab, "MIDI", 7)
  expect downloaded(tab) == midi_of(Scene.carousel.piece(), 7)
}

test "the choices and the progress fit a phone" {
  tab = open_page()
  width = each(320, 360, 800)
  tab.resize(width, 740)
  tab.click("Save recording")
  box = tab.bounding_box(css(".choices"))
  expect box.x >= 0.0 and box.x + box.width <= F64(width) and box.height <= 740.0
  expect not tab.overflows_horizontally(css(".choices"))
  tab.click("Save")
  expect tab.is_visible("Cancel recording") and not tab.overflows_horizontally(css("html"))
}

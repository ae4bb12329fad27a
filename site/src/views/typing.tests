import test_tabs { BrowserTab, becomes_true, css, open_blank_tab, wait }
import ../helpers {
  apply, chord_names, diver_numbers, earlier_chords, is_on, link_to, move_chord, open_page,
  pick_scene,
}
import ../recording/helpers as files { MidiNote, read_midi }
import ../scenes { Scene }

with test_tabs

const field = "Line of chords"

fn paused_at_start(tab: BrowserTab) -> BrowserTab {
  tab.click("Pause")
  tab.click("From the start")
  tab
}

// This reloads, so that there's nothing to undo.
fn open_scene(title: Str) -> BrowserTab {
  tab = open_page()
  pick_scene(tab, title)
  tab.reload()
  tab.set_frame_rate(5)
  paused_at_start(tab)
}

fn offered_line(tab: BrowserTab) -> Text {
  tab.click("Type chords")
  line = tab.value(field)
  tab.click("Cancel")
  line
}

test "the chords that a shared piece already has are no edit, however they're spelled" {
  address = link_to(Scene.night_dive.piece())
  tab = paused_at_start(open_page(address: address))
  expect offered_line(tab) == "Cm7 Abmaj7 Ebadd9 Bbsus4 Gm"
  for line in ["Cm7 Abmaj7 Ebadd9 Bbsus4 Gm", "cm7, G#maj7, D#add9, a♯sus4, gm"] {
    apply(tab, line)
    wait(200ms)
    expect tab.address() == address and tab.is_disabled("Undo")
    expect tab.stored(:local, "piece") is none
  }
}

test "nor are they after a chord has been dragged, and Redo outlasts them" {
  tab = paused_at_start(open_page())
  move_chord(tab, "Dadd9", 1)
  tab.click("Add chord")
  tab.click("Undo")
  apply(tab, "bm7 dadd9 gmaj7 asus4")
  expect tab.is_enabled("Redo")
  tab.click("Undo")
  expect chord_names(tab) == ["Dadd9", "Bm7", "Gmaj7", "Asus4"] and tab.is_disabled("Undo")
}

test "a line becomes the chords, in one step to undo" {
  eight: List<Text> = ["C", "B♭", "C♯m", "F♯7", "B♭", "Bm", "B", "F♯m7♭5"]
  tab = open_scene("Still Water")
  apply(tab, "| c | a#, Dbm  gb7 |bb bm Cb F♯m7♭5 |")
  expect chord_names(tab) == eight and tab.is_disabled("Add chord")
  expect offered_line(tab) == "C Bb C#m F#7 Bb Bm B F#m7b5"
  tab.click("Undo")
  expect chord_names(tab) == ["C", "Am", "F", "G"] and tab.is_disabled("Undo")
  tab.click("Redo")
  expect chord_names(tab) == eight and tab.is_disabled("Redo")
}

test "a line that's refused stays in the box with the reason, and changes nothing" {
  set_time_limit(2m)
  tab = paused_at_start(open_page())
  tab.click("Type chords")
  for (line, reason) in [
    ("C Hm F X", "“Hm” can't be read as a chord."),
    ("CM7", "“CM7” can't be read as a chord."),
    ("C/E G", "“C/E” can't be read as a chord."),
    ("Bdim", "“Bdim” can't be read as a chord."),
    ("Cbb", "“Cbb” can't be read as a chord."),
    ("C m7", "“m7” can't be read as a chord."),
    ("CG", "“CG” can't be read as a chord."),
    ("C D E F G A B C D X", "“X” can't be read as a chord."),
    ("C D E F G A B C D", "That's too many chords: eight is the most."),
    ("", "At least one chord is needed."),
    (" | , ", "At least one chord is needed."),
  ] {
    tab.type(field, line)
    expect tab.count(css(".typing [role=alert]")) == 0
    tab.click("Apply")
    expect tab.texts(css(".typing [role=alert]")) == [reason]
    expect tab.value(field) == line and tab.is_focused(field)
    expect chord_names(tab) == ["Dadd9", "Bm7", "Gmaj7", "Asus4"]
  }

  tab.click("Cancel")
  expect tab.is_disabled("Undo") and tab.stored(:local, "piece") is none
}

fn press_each(tab: BrowserTab, text: Str) {
  for key in text.chars {
    tab.press(if key == ' ' { "space" } else { "{key}" })
  }
}

test "the sea plays on through typing, which sets off no shortcut, and Escape abandons it" {
  set_time_limit(2m)
  tab = open_page()
  tab.click("Listen")
  wait(2s)
  tab.click("Type chords")
  press_each(tab, "Dmaj7 Gsus4 p?")
  expect tab.value(field) == "Dmaj7 Gsus4 p?"
  tab.focus("Cancel")
  press_each(tab, "msp?")
  tab.click(css(".typing h2"))
  press_each(tab, "msp?")
  wait(1s)
  expect is_on(tab, "Dadd9", 4) and tab.count(css("dialog")) == 1
  tab.press("escape")
  expect tab.is_visible("Mute") and tab.is_visible("Pause") and tab.count(css("dialog")) == 0
  expect chord_names(tab) == ["Dadd9", "Bm7", "Gmaj7", "Asus4"] and tab.is_disabled("Undo")
  expect offered_line(tab) == "Dadd9 Bm7 Gmaj7 Asus4"
}

test "it works by keys, and a good line that's abandoned changes nothing" {
  set_time_limit(2m)
  tab = paused_at_start(open_page())
  tab.press_in("Type chords", "enter")
  press_each(tab, "em a7")
  tab.press(each("enter", "shift+enter"))
  expect chord_names(tab) == ["Em", "A7"] and tab.is_focused("Type chords")

  tab.press("enter")
  press_each(tab, "c g")
  tab.press_in("Cancel", "ctrl+z")
  tab.press(each("enter", "escape"))
  expect chord_names(tab) == ["Em", "A7"] and tab.is_focused("Type chords")
}

test "a click outside the box closes it, and changes nothing" {
  tab = paused_at_start(open_page())
  tab.click("Type chords")
  tab.type(field, "Em A7")
  (sea, box) = (tab.bounding_box(css(".sea")), tab.bounding_box(css(".typing")))
  tab.point_at(css(".typing"), sea.x + 20.0 - box.x, sea.y + 20.0 - box.y)
  tab.pointer_down()
  tab.pointer_up()
  expect tab.count(css("dialog")) == 0 and tab.count(css(".toast")) == 0
  expect chord_names(tab) == ["Dadd9", "Bm7", "Gmaj7", "Asus4"]
  expect diver_numbers(tab) == ["1", "2"] and tab.is_disabled("Undo")
}

test "typed chords are recorded, with the divers and timing that the piece had" {
  set_time_limit(2m)
  tab = paused_at_start(open_page())
  apply(tab, "Dadd9 Gm")
  expect diver_numbers(tab) == ["1", "2"]
  expect tab.value("Length of a chord") == "8" and tab.value("Tempo") == "66"
  tab.click("Save recording")
  expect tab.texts(css(".choices option")) == List.filled_by(20, i => "{i + 1}")
  tab.click("MIDI")
  tab.click("Save")
  expect becomes_true(1m, () => not tab.downloads().is_empty())
  tracks = read_midi(tab.downloads()[0].body)
  expect tracks[0].texts(6) == [(0, "Dadd9"), (8 * 1800, "Gm")]
  expect tracks[1].name() == "Root" and tracks[2].name() == "Part 2"
  expect tracks[1].notes == [
    MidiNote { pitch: 50, from: 0, until: 8 * 1800 },
    MidiNote { pitch: 43, from: 8 * 1800, until: 16 * 1800 },
  ]

  // Step 142 is 5.21 beats in.
  expect tracks[2].notes == [
    MidiNote { pitch: 66, from: 142 * 66, until: 8 * 1800 },
    MidiNote { pitch: 58, from: 8 * 1800, until: 16 * 1800 },
  ]
}

test "typing over a shared piece makes it one's own, and keeps the one that was" {
  tab = paused_at_start(open_page())
  tab.click("Add chord")
  tab.visit(link_to(Scene.carousel.piece()))
  apply(tab, "C6 F")
  wait(200ms)
  expect not tab.address().contains("piece")
  tab.reload()
  expect chord_names(tab) == ["C6", "F"] and diver_numbers(tab) == ["1", "2", "3"]
  expect earlier_chords(tab) == ["Dadd9 Bm7 Gmaj7 Asus4 Dsus4"]
}

test "the text outlasts another tab's changes, and is applied to the piece as it then is" {
  tab = open_scene("Still Water")
  tab.click("Type chords")
  tab.type(field, "C G")
  other = open_page()
  other.type("Tempo", "80")
  other.click("Add chord")
  wait(200ms)
  expect chord_names(tab).size == 5 and tab.value(field) == "C G"
  tab.click("Apply")
  wait(200ms)
  for it in [tab, other] {
    expect chord_names(it) == ["C", "G"] and it.value("Tempo") == "80"
  }
}

test "a playing chord that's still in the line plays on, through Undo and in another tab" {
  set_time_limit(2m)
  tab = open_page()
  wait(9s)
  tab.click("Pause")
  for line in ["Bm7 Gmaj7", "Em A7 Gmaj7 Bm7", "Bm7 Em A7 Gmaj7 Bm7 C", "Gmaj7 Bm7 C", "Bm7"] {
    apply(tab, line)
    expect is_on(tab, "Bm7", 2)
    tab.click("Undo")
    expect is_on(tab, "Bm7", 2)
    tab.click("Redo")
  }

  apply(open_page(), "F C Bm7 E7")
  wait(200ms)
  expect is_on(tab, "Bm7", 2)
  tab.click("Play")
  wait(6400ms)
  expect is_on(tab, "E7", 1)
}

test "if the playing chord is gone, the one in its place takes over, or the chords begin again" {
  set_time_limit(2m)
  tab = open_page()
  wait(9s)
  apply(tab, "Dadd9 Em Gmaj7")
  expect is_on(tab, "Em", 2)
  apply(tab, "F")
  wait(400ms)
  expect is_on(tab, "F", 1)
}

test "a line with fewer repeats may drop the playing one, and then the chords begin again" {
  set_time_limit(2m)
  tab = open_page()
  wait(9s)
  tab.click("Pause")
  for line in ["Em A7 Gmaj7 Bm7", "Bm7 Em A7 Gmaj7 Bm7 C"] { apply(tab, line) }
  expect is_on(tab, "Bm7", 2)
  apply(tab, "Bm7")
  expect is_on(tab, "Bm7", 1)
  tab.click("Undo")
  expect is_on(tab, "Bm7", 1)
}

// A touch screen has larger text and buttons.
fn open_phone(has_touch: Bool) -> BrowserTab {
  tab = open_blank_tab()
  if has_touch { tab.add_touch_screen() }
  tab.set_reduced_motion(true)
  tab.visit(link_to(Scene.slow_tide.piece()))
  tab.set_frame_rate(5)
  tab.resize(360, 640)
  tab
}

fn is_on_screen(tab: BrowserTab, target: Str) -> Bool {
  box = tab.bounding_box(target)
  0.0 <= box.x and box.x + box.width <= 360.0 and 0.0 <= box.y and box.y + box.height <= 640.0
}

test "nothing in the score's heading is cut short on a phone" {
  set_time_limit(2m)
  tab = open_phone(each(false, true))
  controls = css(".score > header :is(button, select)")
  boxes = tab.bounding_boxes(controls)
  expect boxes.size == 5 and not tab.overflows_horizontally(css(".score > header"))
  for i, box in boxes { expect not boxes[..i].any(other => other.overlaps(box)) }

  expect tab.bounding_box("Add chord").y == tab.bounding_box("Type chords").y

  // Each is as wide as it is with room to spare.
  tab.resize(750, 640)
  expect tab.bounding_boxes(controls).map(box => box.width) == boxes.map(box => box.width)
}

test "a refused word of 200 letters or more leaves Apply and Cancel in reach on a phone" {
  set_time_limit(2m)
  tab = open_phone(each(false, true))
  for size in [200, 5000] {
    tab.click("Type chords")
    tab.paste(field, "W".repeat(size))
    tab.press("enter")
    expect tab.has_text(css(".typing [role=alert]"), "“{"W".repeat(size)}”")
    for part in ["html", ".typing", ".typing p", "textarea"] {
      expect not tab.overflows_horizontally(css(part))
    }

    expect is_on_screen(tab, "Apply") and is_on_screen(tab, "Cancel")
    tab.click("Cancel")
  }
}

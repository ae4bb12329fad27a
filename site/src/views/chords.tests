import test_tabs { BrowserTab, css, wait }
import ../helpers { apply, chord_names, is_on, move_chord, open_page, pick_scene, playing }

with test_tabs

fn open_chord(tab: BrowserTab, name: Str) { tab.click(css(".chord", text: name)) }

fn remove_chord(tab: BrowserTab, name: Str) {
  open_chord(tab, name)
  tab.click("Remove chord")
}

test "a chord that's rewritten while it plays is sung at once" {
  tab = open_page()
  open_chord(tab, "Dadd9")
  tab.click("Minor 7")
  tab.click("C♯")
  expect tab.is_visible("C♯ · E · B · G♯")
  expect chord_names(tab) == ["C♯m7", "Bm7", "Gmaj7", "Asus4"]
  expect tab.texts(css(".voices li")) == ["C♯3 root 144 fish"]
}

test "the tempo and the chords' length set when the next chord comes" {
  tab = open_page()
  tab.type("Tempo", "40")
  tab.type("Length of a chord", "4 beats a chord")
  expect tab.is_visible("40 bpm")
  wait(5s)
  expect is_on(tab, "Dadd9", 4)
  wait(2s)
  expect is_on(tab, "Bm7", 1)
}

test "sliding the tempo is one step to undo" {
  tab = open_page()
  for tempo in ["70", "80", "90"] { tab.type("Tempo", tempo) }
  tab.click("Undo")
  expect tab.value("Tempo") == "66" and tab.is_disabled("Undo")
}

test "chords can be added until there are eight" {
  tab = open_page()
  for _ in 0..4 { tab.click("Add chord") }
  expect chord_names(tab)[3..] == ["Asus4", "Dsus4", "Gsus4", "Csus4", "Fsus4"]
  expect tab.is_disabled("Add chord")
}

test "every chord but one can be removed, even the one that's playing while it's paused" {
  tab = open_page()
  wait(8s)
  tab.click("Pause")
  expect playing(tab) == ["Bm7"]
  for name in ["Asus4", "Gmaj7", "Bm7"] { remove_chord(tab, name) }
  expect playing(tab) == ["Dadd9"] and tab.texts(css(".voices b"))[0] == "D3"
  open_chord(tab, "Dadd9")
  expect tab.is_disabled("Remove chord")
}

test "a chord can be moved along the progression" {
  tab = open_page()
  move_chord(tab, "Dadd9", 2)
  expect chord_names(tab) == ["Bm7", "Gmaj7", "Dadd9", "Asus4"]
  expect tab.texts(css(".voices b")) == ["D3"]
}

test "a chord plays on when an earlier one is removed, and when that's undone" {
  tab = open_page()
  wait(9s)
  expect is_on(tab, "Bm7", 2)
  remove_chord(tab, "Dadd9")
  expect is_on(tab, "Bm7", 2)
  tab.click("Undo")
  expect is_on(tab, "Bm7", 2) and chord_names(tab).size == 4
}

test "a chord that's moved while it's paused finishes its beats, and leads to the one now after it" {
  set_time_limit(2m)
  tab = open_page()
  wait(9s)
  tab.click("Pause")
  move_chord(tab, "Bm7", each(2, -1))
  expect tab.texts(css(".voices b")) == ["B2", "D4", "A3"]
  tab.click("Play")
  wait(5400ms)
  expect is_on(tab, "Bm7", 8)
  wait(1s)
  expect is_on(tab, "Dadd9", 1)
}

type Way = by_hand | by_undo_and_redo | in_another_tab

test "a paused chord keeps its beat through every kind of rearrangement, however it arrives" {
  set_time_limit(3m)
  way = each(Way.all)
  tab = open_page()
  wait(9s)
  tab.click("Pause")
  editor = if way == :in_another_tab { open_page() } else { tab }
  for step in 0..6 {
    match step {
      0 => move_chord(editor, "Asus4", -3)
      1 => remove_chord(editor, "Dadd9")
      2 => editor.click("Add chord")
      3 => move_chord(editor, "Bm7", 2)
      4 => remove_chord(editor, "Gmaj7")
      else => move_chord(editor, "Bm7", -2)
    }

    if way == :by_undo_and_redo {
      tab.click("Undo")
      expect is_on(tab, "Bm7", 2)
      tab.click("Redo")
    }

    wait(200ms)
    expect is_on(tab, "Bm7", 2)
  }

  expect chord_names(tab) == ["Bm7", "Asus4", "Cmaj7"]
}

test "a hidden tab keeps up with a playing chord that another tab rewrites and then moves" {
  tab = open_page()
  tab.hide()
  other = open_page()
  open_chord(other, "Dadd9")
  other.click("Minor")
  other.press("escape")
  move_chord(other, "Dm", 2)
  tab.show()
  wait(1200ms)
  expect is_on(tab, "Dm", 2)
}

fn still_water_paused_at(time: Duration) -> BrowserTab {
  tab = open_page()
  pick_scene(tab, "Still Water")
  wait(time)
  tab.click("Pause")
  tab
}

// At 60, a chord lasts 8 seconds.
fn expect_whole_chord(tab: BrowserTab, name: Str, then: Str) {
  expect is_on(tab, name, 1)
  tab.click("Play")
  wait(7800ms)
  expect is_on(tab, name, 8)
  wait(600ms)
  expect is_on(tab, then, 1)
}

test "chords that begin again while paused show their first beat, and keep it through an edit" {
  set_time_limit(3m)
  tab = still_water_paused_at(29500ms)
  expect is_on(tab, "G", 6)
  remove_chord(tab, "G")
  expect is_on(tab, "C", 1)
  tab.click(each("Add chord", "Undo"))
  expect_whole_chord(tab, "C", "Am")

  // A PNG file gives its height at this place, and this one has two lines.
  tab.click("Save score")
  wait(1s)
  expect tab.downloads().map(file => file.body.be32(20)) == [920]
}

test "a chord that has begun again while paused can be moved like any that's playing" {
  set_time_limit(3m)
  tab = still_water_paused_at(20500ms)
  expect is_on(tab, "F", 5)
  apply(tab, "D E")
  expect is_on(tab, "D", 1)
  move_chord(tab, "D", 1)
  expect chord_names(tab) == ["E", "D"]
  expect_whole_chord(tab, "D", "E")
}

test "the playing chord keeps its share of the way when the chords' length changes" {
  set_time_limit(2m)
  tab = still_water_paused_at(5250ms)
  expect is_on(tab, "C", 6)
  for (length, beat) in [(16, 11), (4, 3), (8, 6)] {
    tab.type("Length of a chord", "{length} beats a chord")
    expect is_on(tab, "C", beat)
  }
}

test "a chord that takes over from a retyped one plays on when that's undone" {
  set_time_limit(2m)
  tab = still_water_paused_at(18500ms)
  expect is_on(tab, "F", 3)
  apply(tab, "Am Fmaj7 G")
  expect is_on(tab, "G", 3)
  tab.click("Undo")
  expect chord_names(tab) == ["C", "Am", "F", "G"] and is_on(tab, "G", 3)
}

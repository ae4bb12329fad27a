import json
import test_tabs { BrowserTab, css, open_tab }
import ./link
import ./music/chord { Chord }
import ./music/progression { ChordBeats, Progression }
import ./music/time { Tempo }
import ./piece { Piece }

// It has no divers, and each of its chords is C.
pub fn piece_of(chord_count: Size, chord_beats: ChordBeats, tempo: Tempo) -> Piece {
  chords = List.filled(chord_count, Chord { root: 0, quality: :major })
  Piece(Progression.of(chords, chord_beats), tempo)
}

pub fn link_to(piece: Piece) -> Text { "/#{link.fragment_for(piece)}" }

// Few frames make a test quick, and the performance takes the same steps at any rate.
pub fn open_page(address: Str = "/") -> BrowserTab {
  tab = open_tab(address)
  tab.set_frame_rate(5)
  tab
}

pub fn diver_numbers(tab: BrowserTab) -> List<Text> { tab.texts(css(".divers .buoy")) }

// Presses at the first point of the sea, and drags through the others without letting go.
pub fn drag_through(tab: BrowserTab, points: [(Int, Int)]) {
  for i, (x, y) in points {
    tab.point_at(css(".routes"), F64(x) * sea_scale(tab).0, F64(y) * sea_scale(tab).1)
    if i == 0 { tab.pointer_down() }
  }
}

pub fn sea_scale(tab: BrowserTab) -> (F64, F64) {
  box = tab.bounding_box(css(".routes"))
  (box.width / 1200.0, box.height / 660.0)
}

pub fn chord_names(tab: BrowserTab) -> List<Text> { tab.texts(css(".chord")) }

pub fn playing(tab: BrowserTab) -> List<Text> { tab.texts(css(`.chord[aria-current="true"]`)) }

// Whether the row shows this chord playing, on a beat that counts from 1.
pub fn is_on(tab: BrowserTab, name: Str, beat: Int) -> Bool {
  playing(tab) == [name] and tab.count(css(".struck")) == beat
}

pub fn move_chord(tab: BrowserTab, name: Str, places: Int) {
  tab.press_in("Move {name}", "space")
  for _ in 0..places.abs() {
    tab.press(if places < 0 { "left" } else { "right" })
  }

  tab.press("space")
}

pub fn apply(tab: BrowserTab, line: Str) {
  tab.click("Type chords")
  tab.type("Line of chords", line)
  tab.click("Apply")
  expect not tab.is_visible("Line of chords")
}

pub fn pick_scene(tab: BrowserTab, title: Str) {
  tab.click("Scenes")
  tab.click(css(".scene", showing: title))
}

pub fn earlier_chords(tab: BrowserTab) -> List<Text> {
  tab.click("Scenes")
  listed = tab.texts(css(".earlier b"))
  tab.press("escape")
  listed
}

// What's in the browser's storage, which needn't be what the tab shows.
pub fn saved_piece(tab: BrowserTab) -> Piece? {
  text = try tab.stored(:local, "piece")
  json.try_decode<Piece>(text) else panic("the page saves what it can read")
}

pub fn copied_link(tab: BrowserTab) -> Text {
  tab.click("Copy a link to this piece")
  copied = tab.copied() else panic("a link was copied")
  expect copied.starts_with("http")
  "/#{copied.cut('#').1 else panic("a link has a fragment")}"
}

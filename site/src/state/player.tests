import test_tabs { BrowserTab, css, wait }
import ../helpers { copied_link, diver_numbers, open_page, pick_scene }
import ../recording/helpers as files { Track, read_midi }

with test_tabs

// Each voice's note and size, and exactly where its group is.
fn voices(tab: BrowserTab) -> (List<Text>, Text?) {
  (tab.texts(css(".voices li")), tab.attribute(css(".sea > span:last-of-type"), "style"))
}

fn has_braid(tab: BrowserTab) -> Bool {
  box = tab.bounding_box(css(".staff canvas"))
  tab.color_at(css(".staff canvas"), box.width * 0.1, box.height * (1.0 - 0.235)).a > 0
}

// The sizes that a MIDI file of 32 beats gives for where the playhead is.
fn sizes_in(tracks: [Track], tab: BrowserTab) -> List<F64> {
  style = tab.attribute(css(".playhead"), "style") else panic("the playhead has a place")
  percent = style.cut(':').1?.cut('%').0.trim().to_float() else panic("that's a percentage")
  tick = (percent * 32.0 * 18.0).round().to_int_clamped()
  tracks
    .filter(it => it.pitch_at(tick) is not none)
    .map(it => 144.0 * (F64(it.control_at(11, tick) else panic("it's set")) / 127.0).powi(4))
}

test "From the start empties the score of a paused sea, which then plays as its link and MIDI do" {
  set_time_limit(3m)
  tab = open_page()
  pick_scene(tab, "Still Water")
  wait(10s)
  tab.click("Add diver")
  wait(10s)
  tab.click("Pause")
  expect has_braid(tab)
  tab.click("From the start")
  wait(1s)
  expect tab.is_visible("Play") and not has_braid(tab)
  expect tab.is_visible("Unison on C") and tab.texts(css(".voices li")) == ["C3 root 144 fish"]
  expect tab.count(css(".beats .struck")) == 1

  for name in ["Save recording", "MIDI", "Save"] { tab.click(name) }
  wait(1s)
  tracks = read_midi(tab.downloads()[0].body)

  friend = test_tabs.open_blank_tab(browser: "friend")
  friend.set_reduced_motion(true)
  friend.visit(copied_link(tab))
  friend.set_frame_rate(5)
  for each_tab in [tab, friend] { each_tab.click("Play") }
  var most_voices = 0
  for _ in 0..12 {
    wait(1s)
    expect voices(tab) == voices(friend)
    listed = tab.texts(css(".voices .size")).filter_map(text => text.cut(' ').0.to_float())
    recorded = sizes_in(tracks, tab)
    expect recorded.size == listed.size
    for i, size in listed { expect (recorded[i] / size).is_near(1.0, 0.04) }
    most_voices = max(most_voices, voices(tab).0.size)
  }

  expect most_voices > 1
  tab.click("Undo")
  expect diver_numbers(tab).is_empty() and tab.is_visible("C")
}

test "S starts over, and leaves the sound, Redo and a shared piece as they are" {
  set_time_limit(2m)
  tab = open_page()
  address = copied_link(tab)
  tab.click("Add chord")
  tab.click("Undo")
  tab.click("Listen")
  friend = open_page(address: address)
  wait(6s)
  for each_tab in [tab, friend] {
    expect each_tab.is_visible("2 groups on Dadd9")
    each_tab.press("s")
    expect each_tab.is_visible("Unison on Dadd9") and each_tab.is_visible("Pause")
  }

  expect tab.is_visible("Mute") and tab.is_enabled("Redo")
  expect friend.is_visible("Listen") and friend.address() == address
  expect tab.stored(:local, "shelf") is none
}

test "typing S to find a scene doesn't start over" {
  tab = open_page()
  wait(6s)
  tab.click("Scenes")
  tab.press("s")
  expect tab.is_focused(css(".scene", showing: "Slow Tide"))
  expect tab.is_visible("2 groups on Dadd9")
}

import test_tabs { becomes_true, css, open_blank_tab, wait }
import ./helpers { chord_names, diver_numbers, open_page, pick_scene }

with test_tabs

test "the school sings the root until the divers split it" {
  tab = open_page()
  wait(2s)
  expect tab.texts(css(".note-tag")) == ["D3"]
  wait(4s)
  expect tab.texts(css(".note-tag")) == ["D3", "F♯4"]
}

test "the example in README.md runs as it's shown" {
  set_time_limit(3m)
  tab = open_page()
  pick_scene(tab, "Still Water")
  expect diver_numbers(tab).is_empty() and chord_names(tab) == ["C", "Am", "F", "G"]
  for button in ["Listen", "Type chords"] { tab.click(button) }
  tab.type("Line of chords", "Dm7 G7 Cmaj7")
  tab.press("enter")
  for button in ["Add diver", "From the start"] { tab.click(button) }
  var now = 0
  for (seconds, summary, voices) in [
    (1, "Unison on Dm7", "D3 root 144 fish"),
    (4, "2 groups on Dm7", "D3 root 131 fish, F4 third 13 fish"),
    (7, "3 groups on Dm7", "D3 root 118 fish, F4 third 13 fish, C4 seventh 13 fish"),
    (9, "3 groups on G7", "G2 root 118 fish, B3 third 13 fish, F4 seventh 13 fish"),
    (10, "2 groups on G7", "G2 root 131 fish, B3 third 13 fish"),
  ] {
    wait(1s * (seconds - now))
    now = seconds
    expect tab.is_visible(summary) and tab.texts(css(".voices li")).join(", ") == voices
    if seconds == 4 {
      expect tab.name_of(css(".voices li:nth-child(1) .stage")) == "on the right"
      expect tab.name_of(css(".voices li:nth-child(2) .stage")) == "on the left"
    }
  }

  tab.click("Save recording")
  expect tab.is_visible("It lasts 0:24, and then fades for 4 seconds.")
  tab.click("Save")
  expect becomes_true(1m, () => not tab.downloads().is_empty())
  file = tab.downloads()[0]

  // A second has 48,000 pairs of two-byte samples, and the header has 44 bytes.
  expect file.name == "a-chord-of-snappers.wav" and file.body.size == 44 + 28 * 48_000 * 4
}

test "Pause holds everything still" {
  set_time_limit(2m)
  tab = open_page()
  wait(1s)
  tab.click("Pause")
  place = tab.attribute(css(".note-tag"), "style")
  wait(10s)
  expect tab.attribute(css(".note-tag"), "style") == place
  tab.click("Play")
  wait(1s)
  expect tab.attribute(css(".note-tag"), "style") != place
}

test "the sea waits for a tab that's hidden, and doesn't rush to catch up" {
  tab = open_page()
  wait(2s)
  tab.hide()
  wait(15s)
  tab.show()
  wait(1s)
  expect tab.is_visible("Unison on Dadd9")
  wait(3s)
  expect tab.is_visible("2 groups on Dadd9")
}

test "the list gives each voice's note and size, and the sizes add up to the school" {
  set_time_limit(2m)
  tab = open_page()
  expect tab.is_visible("Unison on Dadd9") and tab.texts(css(".voices li")) == ["D3 root 144 fish"]
  wait(16s)
  expect tab.is_visible("4 groups on Gmaj7")
  expect tab.texts(css(".voices b")) == ["G2", "B3", "F♯4", "D4"]
  expect tab.texts(css(".voices small")) == ["root", "third", "seventh", "fifth"]
  sizes = tab.texts(css(".voices .size")).map(text => text.cut(' ').0.to_int() else 0)
  expect sizes.sum() == 144 and sizes.max() == sizes[0]
  expect tab.name_of(css(".voices li:nth-child(3) .stage")) == "on the right"
  expect tab.name_of(css(".voices li:nth-child(4) .stage")) == "on the left"
}

test "Listen starts a sea that's paused, and Mute leaves it swimming" {
  tab = open_page()
  tab.click("Pause")
  tab.click("Listen")
  wait(1s)
  tab.click("Mute")
  expect tab.is_visible("Listen") and tab.is_visible("Pause")
}

test "the keys do what the help says" {
  tab = open_page()
  tab.press("?")
  expect tab.has_text(css("dialog"), "Pause or play")
  expect tab.has_text(css(".shortcuts"), "From the start")
  expect tab.has_text(css("dialog"), "Save recording")
  expect tab.has_text(css("dialog"), "Type chords")
  tab.click("Back to the sea")
  tab.press("p")
  expect tab.is_visible("Play")
  tab.press("m")
  expect tab.is_visible("Mute")
  tab.click("Add diver")
  tab.press("ctrl+z")
  expect diver_numbers(tab).size == 2
  tab.press("ctrl+shift+z")
  expect diver_numbers(tab).size == 3
}

test "the fullest piece fits a phone" {
  tab = open_page()
  tab.resize(each(360, 800), 740)
  for _ in 0..4 { tab.click("Add chord") }
  for _ in 0..3 { tab.click("Add diver") }
  expect not tab.overflows_horizontally(css("html"))
  expect not tab.overflows_horizontally(css(".chord"))
  pick_scene(tab, "Still Water")
  tab.click("Scenes")
  expect not tab.overflows_horizontally(css(".earlier .scene"))
}

test "someone who has asked for less motion finds the sea paused" {
  tab = open_blank_tab()
  tab.set_reduced_motion(true)
  tab.visit("/")
  expect tab.is_visible("Play")
}

test "nothing breaks when it's used at random" {
  set_time_limit(3m)
  tab = open_page()
  tab.set_frame_rate(2)
  tab.run_random_steps(40)
}

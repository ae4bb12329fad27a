import json
import random
import test_tabs { BrowserTab, css, wait }
import ../helpers { chord_names, diver_numbers, open_page, pick_scene }
import ./helpers as state { damage, earlier_tempos, first_light_text, press_bin, remove_earlier }

with test_tabs

// These are First Light at other tempos, and they're listed in this order.
fn keep_pieces(tab: BrowserTab, tempos: [Int]) {
  for tempo in reverse tempos {
    tab.type("Tempo", "{tempo}")
    pick_scene(tab, "First Light")
  }
}

// As its bin describes it.
fn first_light_at(tempo: Int) -> Text { "Dadd9 Bm7 Gmaj7 Asus4, with 2 divers at {tempo} bpm" }

fn open_with_second_of_three_damaged() -> BrowserTab {
  tab = open_page()
  keep_pieces(tab, [81, 82, 83])
  text = tab.stored(:local, "shelf") else panic("they were saved")
  var parts = text.split_text(`"divers"`).list().map(part => Text(part))
  parts[2] = damage(parts[2])
  tab.store(:local, "shelf", parts.join(`"divers"`))
  tab.reload()
  tab
}

// Listing and opening them.

test "a piece that a scene replaced can still be opened after a reload" {
  tab = open_page()
  tab.click("Add chord")
  tab.click("Remove diver 1")
  pick_scene(tab, "Slow Tide")
  tab.reload()
  pick_scene(tab, "Dadd9 Bm7 Gmaj7 Asus4 Dsus4")
  expect chord_names(tab).size == 5 and diver_numbers(tab) == ["2"]
}

test "Scenes lists each earlier piece once, latest first, and no scene twice" {
  tab = open_page()
  pick_scene(tab, "Still Water")
  tab.click("Add diver")
  pick_scene(tab, "Slow Tide")
  expect tab.is_visible("The piece that you were composing is kept under Scenes.")
  tab.click("Add diver")
  pick_scene(tab, "C Am F G")
  expect chord_names(tab) == ["C", "Am", "F", "G"] and diver_numbers(tab) == ["1"]
  for title in ["Carousel", "Night Dive"] { pick_scene(tab, title) }
  tab.click("Scenes")
  expect tab.texts(css(".scene b"))[5..] == ["Fmaj7 Cadd9", "C Am F G"]
  expect tab.texts(css(".scene small"))[5..]
    == ["Yours, with 2 divers at 54 bpm", "Yours, with 1 diver at 60 bpm"]
}

// Removing them.

test "an earlier piece is removed only once that's confirmed, and the one that's playing plays on" {
  set_time_limit(2m)
  tab = open_page()
  keep_pieces(tab, [81, 82, 83])
  wait(8s)
  remove_earlier(tab, first_light_at(82), answer: "Cancel")
  expect earlier_tempos(tab) == [81, 82, 83]
  remove_earlier(tab, first_light_at(82))
  expect earlier_tempos(tab) == [81, 83] and tab.is_visible("2 groups on Bm7")
  tab.reload()
  expect earlier_tempos(tab) == [81, 83] and tab.value("Tempo") == "66"
  expect not tab.screen().contains("couldn't be read")
}

test "an earlier piece can be removed with the keys" {
  tab = open_page()
  keep_pieces(tab, [81, 82, 83])
  for (answer, left) in [("escape", 3), ("tab enter", 2)] {
    tab.press_in("Scenes", "enter")
    for key in ["end", "up", "up", "enter"] { tab.press(key) }
    expect tab.has_text(css("dialog"), "at 82 bpm")
    for key in answer.split(' ') { tab.press(key) }
    expect tab.is_focused("Scenes") and earlier_tempos(tab).size == left
  }

  expect earlier_tempos(tab) == [81, 83]
}

test "the piece that was asked about is the one removed, whatever another tab does meanwhile" {
  set_time_limit(2m)
  (tab, other) = (open_page(), open_page())
  keep_pieces(tab, [81, 82, 83])
  press_bin(tab, first_light_at(82))
  wait(200ms)
  keep_pieces(other, [84])
  if each(false, true) { remove_earlier(other, first_light_at(82)) }
  tab.click("Remove")
  wait(200ms)
  expect earlier_tempos(tab) == [84, 81, 83] and earlier_tempos(other) == [84, 81, 83]
}

test "a removal that can't be saved is announced, and the piece stays listed" {
  tab = open_page()
  keep_pieces(tab, [81])
  tab.set_storage_full(true)
  remove_earlier(tab, first_light_at(81))
  expect tab.is_visible("This browser wouldn't remove that.") and earlier_tempos(tab) == [81]
}

// Those that can't be read.

test "an earlier piece that can't be read is announced, and the others stay" {
  tab = open_with_second_of_three_damaged()
  expect earlier_tempos(tab) == [81, 83]
  expect tab.is_visible("An earlier piece couldn't be read.")
  keep_pieces(tab, [84])
  tab.reload()
  expect earlier_tempos(tab) == [84, 81, 83]
}

test "whichever earlier pieces are damaged, and however, the rest are listed and none is erased" {
  set_time_limit(3m)
  var chance = random.new(each(0..4))
  readable = List.filled_by(1 + chance.below(4), i => 80 + i)
  var damaged: List<Text> = [
    damage(first_light_text(90)),
    first_light_text(900),
    first_light_text(91).replace("added_ninth", "added_tenth"),
    first_light_text(92).replace("progression", "chords"),
    first_light_text(93).replace("[1000,330]", "[9000,330]"),
    "null",
    "12345",
    "[true]",
  ]

  chance.shuffle(edit damaged)
  damaged.truncate(2 + chance.below(7))
  var stored = readable.map(first_light_text)
  for text in damaged { stored.insert(chance.below(stored.size + 1), text) }
  tab = open_page()
  tab.store(:local, "shelf", "\{\"pieces\":[{stored.join(",")}]}")
  wait(200ms)
  notice = "{damaged.size} earlier pieces couldn't be read."
  expect earlier_tempos(tab) == readable and tab.is_visible(notice)
  keep_pieces(tab, [99])
  tab.reload()
  expect earlier_tempos(tab) == [99] + readable and tab.is_visible(notice)
  after = tab.stored(:local, "shelf") else panic("it was saved")
  for text in damaged { expect after.contains(json.quote(text)) }
}

test "a list of earlier pieces that's been cut short is announced, and set aside at the next save" {
  tab = open_page()
  cut = "\{\"pieces\":[{first_light_text(80)[..99]}"
  tab.store(:local, "shelf", cut)
  tab.reload()
  expect tab.is_visible("Your earlier pieces couldn't be read.")
  keep_pieces(tab, [99])
  expect earlier_tempos(tab) == [99] and tab.stored(:local, "shelf.unread") == cut
}

test "a piece that can't be read is announced until it's removed" {
  tab = open_with_second_of_three_damaged()
  for (answer, is_announced) in [("Cancel", true), ("Remove", false)] {
    remove_earlier(tab, "1 unreadable piece", answer: answer)
    tab.reload()
    expect tab.screen().contains("couldn't be read") == is_announced
    expect earlier_tempos(tab) == [81, 83]
  }
}

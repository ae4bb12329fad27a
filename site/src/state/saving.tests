import test_tabs { BrowserTab, css, role, wait }
import ../helpers {
  apply, chord_names, diver_numbers, earlier_chords, open_page, pick_scene, saved_piece,
}
import ./helpers as state { damage, earlier_tempos, first_light_text, remove_earlier }

with test_tabs

const not_saved = "This piece isn't being saved, since the browser has no room for it."

// Em A7 is saved at 91, and Still Water plays at 70 with no room for the two.
fn open_with_no_room() -> BrowserTab {
  tab = open_page()
  apply(tab, "Em A7")
  tab.type("Tempo", "91")
  tab.set_storage_full(true)
  pick_scene(tab, "Still Water")
  tab.type("Tempo", "70")
  expect tab.is_visible(not_saved) and earlier_tempos(tab) == [91]
  tab
}

// Reading the piece back.

test "a piece is still there after a reload" {
  tab = open_page()
  tab.click("Remove diver 1")
  tab.click("Add chord")
  tab.type("Tempo", "52")
  route = tab.attribute(css(".route"), "d")
  tab.reload()
  expect diver_numbers(tab) == ["2"] and chord_names(tab).size == 5 and tab.value("Tempo") == "52"
  expect tab.attribute(css(".route"), "d") == route
}

test "a saved piece that's damaged gives way to the first scene" {
  tab = open_page()
  tab.click("Add chord")
  text = tab.stored(:local, "piece") else panic("the piece was saved")
  tab.store(:local, "piece", damage(text))
  tab.reload()
  expect chord_names(tab).size == 4 and diver_numbers(tab) == ["1", "2"]
  expect tab.is_visible("Your saved piece couldn't be read.")
}

test "a saved piece and earlier pieces that can't be read are both announced" {
  tab = open_page()
  for key in ["piece", "shelf"] { tab.store(:local, key, "\{") }
  tab.reload()
  expect tab.texts(css(".toast")).map(text => text.cut('.').0)
    == ["Your earlier pieces couldn't be read", "Your saved piece couldn't be read"]
}

// An edit that can't be saved.

test "composing goes on when nothing can be saved" {
  tab = open_page()
  tab.set_storage_full(true)
  tab.click("Add diver")
  tab.click("Add diver")
  expect diver_numbers(tab).size == 4 and tab.count(role(:alert)) == 1
}

test "a piece whose last change couldn't be saved is kept both with and without it" {
  tab = open_page()
  apply(tab, "Em A7")
  tab.type("Tempo", "91")
  tab.set_storage_full(true)
  tab.click("Add diver")
  expect tab.is_visible("Your changes couldn't be saved on this device.")
  tab.set_storage_full(false)
  pick_scene(tab, "Slow Tide")
  expect tab.count(css(".unsaved")) == 0
  tab.reload()
  expect chord_names(tab) == ["Fmaj7", "Cadd9"] and earlier_chords(tab) == ["Em A7", "Em A7"]
  tab.click("Scenes")
  expect tab.texts(css(".earlier small"))
    == ["Yours, with 3 divers at 91 bpm", "Yours, with 2 divers at 91 bpm"]
}

// A piece that waits for room.

test "a piece isn't said to be kept when nothing can be saved, and Undo still reaches it" {
  tab = open_page()
  tab.click("Add diver")
  tab.set_storage_full(true)
  pick_scene(tab, "Slow Tide")
  expect diver_numbers(tab) == ["1"] and tab.count(role(:alert)) == 1
  expect not tab.is_visible("The piece that you were composing is kept under Scenes.")
  tab.click("Undo")
  expect diver_numbers(tab) == ["1", "2", "3"]
}

test "once there's room, the next change saves every piece that was replaced meanwhile" {
  tab = open_with_no_room()
  pick_scene(tab, "Slow Tide")
  tab.set_storage_full(false)
  tab.type("Tempo", "72")
  wait(1s)
  expect tab.count(role(:alert)) == 0
  tab.reload()
  expect chord_names(tab) == ["Fmaj7", "Cadd9"] and tab.value("Tempo") == "72"
  expect earlier_tempos(tab) == [70, 91]
}

test "with no room, undoing a scene goes back to the saved piece, and ends the warning" {
  tab = open_with_no_room()
  for _ in 0..2 { tab.click("Undo") }
  wait(1s)
  expect chord_names(tab) == ["Em", "A7"] and earlier_tempos(tab).is_empty()
  expect tab.count(role(:alert)) == 0
  tab.click("Redo")
  expect tab.is_visible(not_saved) and saved_piece(tab)?.tempo == 91
}

test "a piece that's listed under Scenes but isn't saved is announced" {
  tab = open_with_no_room()
  pick_scene(tab, "Em A7")
  wait(1s)
  expect earlier_tempos(tab) == [70] and not tab.is_visible(not_saved)
  expect tab.has_text(role(:alert), "no room to save every piece under Scenes")
}

test "a saved piece that's removed while it waits for room stays removed" {
  tab = open_with_no_room()
  remove_earlier(tab, "Em A7, with 2 divers at 91 bpm")
  expect tab.is_visible("Your changes couldn't be saved on this device.")
  tab.set_storage_full(false)
  tab.type("Tempo", "72")
  tab.reload()
  expect tab.value("Tempo") == "72" and earlier_tempos(tab).is_empty()
}

test "a warning that's dismissed comes back for the next piece, even one that Undo brings back" {
  tab = open_with_no_room()
  tab.click(css(".unsaved button"))
  tab.type("Tempo", "71")
  expect not tab.is_visible(not_saved)
  pick_scene(tab, "Slow Tide")
  expect tab.is_visible(not_saved)
  tab.click(css(".unsaved button"))
  tab.click("Undo")
  expect tab.is_visible(not_saved)
}

// What other tabs have saved.

test "a piece that a tab hasn't heard of isn't lost to its scene" {
  tab = open_page()
  tab.type("Tempo", "91")
  tab.store(:local, "piece", first_light_text(92), is_heard: false)
  pick_scene(tab, "Slow Tide")
  expect earlier_tempos(tab) == [91, 92]
}

test "what another tab saves while this one has no room is kept too" {
  set_time_limit(2m)
  tab = open_with_no_room()
  tab.set_storage_full(false)
  other = open_page()
  pick_scene(other, "Slow Tide")
  other.type("Tempo", "80")
  wait(200ms)
  expect tab.value("Tempo") == "70" and earlier_tempos(tab) == [91]
  tab.type("Tempo", "72")
  wait(200ms)
  expect other.value("Tempo") == "72" and earlier_tempos(other) == [80, 91]
}

test "a scene that couldn't be saved doesn't later replace another tab's first piece" {
  tab = open_page()
  tab.set_storage_full(true)
  pick_scene(tab, "Slow Tide")
  tab.set_storage_full(false)
  open_page().type("Tempo", "91")
  wait(200ms)
  tab.type("Tempo", "72")
  expect saved_piece(tab)?.tempo == 72 and earlier_tempos(tab) == [91]
}

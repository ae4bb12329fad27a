import json
import random
import test_tabs { BrowserTab, css, role, wait }
import ../helpers {
  apply, chord_names, diver_numbers, earlier_chords, link_to, open_page, pick_scene, saved_piece,
}
import ../scenes { Scene }
import ../shelf { read_shelf }

with test_tabs

test "a piece is still there after a reload" {
  tab = open_page()
  tab.click("Remove diver 1")
  tab.click("Add chord")
  tab.type("Tempo", "52")
  route = tab.attribute(css(".route"), "d")
  tab.reload()
  expect diver_numbers(tab) == ["2"] and chord_names(tab).size == 5 and tab.value("Tempo") == "52"
  expect tab.attribute(css(".route"), "d") == route
}

test "a scene starts again from unison, and Undo brings back the piece that it replaced" {
  tab = open_page()
  tab.click("Add diver")
  wait(7s)
  pick_scene(tab, "Slow Tide")
  expect chord_names(tab) == ["Fmaj7", "Cadd9"] and diver_numbers(tab) == ["1"]
  expect tab.texts(css(".voices li")) == ["F3 root 144 fish"]
  tab.click("Undo")
  expect chord_names(tab)[0] == "Dadd9" and diver_numbers(tab) == ["1", "2", "3"]
}

test "a piece that a scene replaced can still be opened after a reload" {
  tab = open_page()
  tab.click("Add chord")
  tab.click("Remove diver 1")
  pick_scene(tab, "Slow Tide")
  tab.reload()
  pick_scene(tab, "Dadd9 Bm7 Gmaj7 Asus4 Dsus4")
  expect chord_names(tab).size == 5 and diver_numbers(tab) == ["2"]
}

test "Scenes lists each earlier piece once, latest first, and no scene twice" {
  tab = open_page()
  pick_scene(tab, "Still Water")
  tab.click("Add diver")
  pick_scene(tab, "Slow Tide")
  expect tab.is_visible("The piece that you were composing is kept under Scenes.")
  tab.click("Add diver")
  pick_scene(tab, "C Am F G")
  expect chord_names(tab) == ["C", "Am", "F", "G"] and diver_numbers(tab) == ["1"]
  for title in ["Carousel", "Night Dive"] { pick_scene(tab, title) }
  tab.click("Scenes")
  expect tab.texts(css(".scene b"))[5..] == ["Fmaj7 Cadd9", "C Am F G"]
  expect tab.texts(css(".scene small"))[5..]
    == ["Yours, with 2 divers at 54 bpm", "Yours, with 1 diver at 60 bpm"]
}

test "two tabs share one piece, and neither can undo the other's work" {
  (first, second) = (open_page(), open_page())
  first.click("Add diver")
  second.click("Add chord")
  wait(200ms)
  for tab in [first, second] {
    expect diver_numbers(tab).size == 3 and chord_names(tab).size == 5
  }

  expect first.is_disabled("Undo") and second.is_enabled("Undo")
}

test "a saved piece that's damaged gives way to the first scene" {
  tab = open_page()
  tab.click("Add chord")
  text = tab.stored(:local, "piece") else panic("the piece was saved")
  tab.store(:local, "piece", text.replace(`"number":2`, `"number":1`))
  tab.reload()
  expect chord_names(tab).size == 4 and diver_numbers(tab) == ["1", "2"]
  expect tab.is_visible("Your saved piece couldn't be read.")
}

test "composing goes on when nothing can be saved" {
  tab = open_page()
  tab.set_storage_full(true)
  tab.click("Add diver")
  tab.click("Add diver")
  expect diver_numbers(tab).size == 4 and tab.count(role(:alert)) == 1
}

test "a piece isn't said to be kept when nothing can be saved, and Undo still reaches it" {
  tab = open_page()
  tab.click("Add diver")
  tab.set_storage_full(true)
  pick_scene(tab, "Slow Tide")
  expect diver_numbers(tab) == ["1"] and tab.count(role(:alert)) == 1
  expect not tab.is_visible("The piece that you were composing is kept under Scenes.")
  tab.click("Undo")
  expect diver_numbers(tab) == ["1", "2", "3"]
}

type Move = compose | try_scene | open_link | reopen_last | undo | redo | reload | change_tabs

// Each piece that's composed here gets a tempo of its own, faster than any scene's.
fn own_tempo(tab: BrowserTab) -> Int? {
  own = try saved_piece(tab)
  if own.tempo > 76 { own.tempo } else { none }
}

// A run takes seconds in Chromium, so these are a few long ones, drawn from seeds.
test "a composed piece only goes when it's rewritten, whatever else is done" {
  set_time_limit(3m)
  var tab = open_page(), replaced = Set<Int>()
  var chance = random.new(each(0..4))
  var moves = Move.all.list() + Move.all + List.filled(7, Move.compose)
  chance.shuffle(edit moves)
  tab.type("Tempo", "100")
  for i, move in moves {
    before = own_tempo(tab)
    is_rewrite = move is :undo | :redo or (move == :compose and not tab.address().contains("piece"))
    match move {
      :compose => tab.type("Tempo", "{77 + i}")
      :try_scene => pick_scene(tab, "Slow Tide")
      :open_link => tab.visit(link_to(Scene.carousel.piece()))
      :reopen_last => {
        tab.click("Scenes")
        for key in ["end", "up", "enter"] { tab.press(key) }
      }
      :undo => tab.press("ctrl+z")
      :redo => tab.press("ctrl+shift+z")
      :reload => tab.reload()
      :change_tabs => replace(edit tab, open_page()).close()
    }

    if before is some(tempo) and own_tempo(tab) != tempo and not is_rewrite { replaced.add(tempo) }
  }

  expect not replaced.is_empty()
  tab.reload()
  for tempo in replaced {
    pick_scene(tab, "{tempo} bpm")
    expect tab.value("Tempo") == "{tempo}"
  }
}

// These are First Light at other tempos, and they're listed in this order.
fn keep_pieces(tab: BrowserTab, tempos: [Int]) {
  for tempo in reverse tempos {
    tab.type("Tempo", "{tempo}")
    pick_scene(tab, "First Light")
  }
}

fn earlier_tempos(tab: BrowserTab) -> List<Int> {
  tab.click("Scenes")
  blurbs = tab.texts(css(".scene small"))
  tab.press("escape")
  blurbs[5..].map(blurb => blurb.split(' ').list()[5].to_int() else panic("it has a tempo"))
}

fn damage(piece: Str) -> Text { piece.replace(`"number":2`, `"number":1`) }

fn open_with_second_of_three_damaged() -> BrowserTab {
  tab = open_page()
  keep_pieces(tab, [81, 82, 83])
  text = tab.stored(:local, "shelf") else panic("they were saved")
  var parts = text.split_text(`"divers"`).list().map(part => Text(part))
  parts[2] = damage(parts[2])
  tab.store(:local, "shelf", parts.join(`"divers"`))
  tab.reload()
  tab
}

test "an earlier piece that can't be read is announced, and the others stay" {
  tab = open_with_second_of_three_damaged()
  expect earlier_tempos(tab) == [81, 83]
  expect tab.is_visible("An earlier piece couldn't be read.")
  keep_pieces(tab, [84])
  tab.reload()
  expect earlier_tempos(tab) == [84, 81, 83]
}

fn stored_piece(tempo: Int) -> Text {
  json.encode(Scene.first_light.piece()).replace(`"tempo":66`, "\"tempo\":{tempo}")
}

test "whichever earlier pieces are damaged, and however, the rest are listed and none is erased" {
  set_time_limit(3m)
  var chance = random.new(each(0..4))
  readable = List.filled_by(1 + chance.below(4), i => 80 + i)
  var damaged: List<Text> = [
    damage(stored_piece(90)),
    stored_piece(900),
    stored_piece(91).replace("added_ninth", "added_tenth"),
    stored_piece(92).replace("progression", "chords"),
    stored_piece(93).replace("[1000,330]", "[9000,330]"),
    "null",
    "12345",
    "[true]",
  ]

  chance.shuffle(edit damaged)
  damaged.truncate(2 + chance.below(7))
  var stored = readable.map(stored_piece)
  for text in damaged { stored.insert(chance.below(stored.size + 1), text) }
  tab = open_page()
  tab.store(:local, "shelf", "\{\"pieces\":[{stored.join(",")}]}")
  wait(200ms)
  notice = "{damaged.size} earlier pieces couldn't be read."
  expect earlier_tempos(tab) == readable and tab.is_visible(notice)
  keep_pieces(tab, [99])
  tab.reload()
  expect earlier_tempos(tab) == [99] + readable and tab.is_visible(notice)
  after = tab.stored(:local, "shelf") else panic("it was saved")
  for text in damaged { expect after.contains(json.quote(text)) }
}

test "a list of earlier pieces that's been cut short is announced, and set aside at the next save" {
  tab = open_page()
  cut = "\{\"pieces\":[{stored_piece(80)[..99]}"
  tab.store(:local, "shelf", cut)
  tab.reload()
  expect tab.is_visible("Your earlier pieces couldn't be read.")
  keep_pieces(tab, [99])
  expect earlier_tempos(tab) == [99] and tab.stored(:local, "shelf.unread") == cut
}

fn first_light_at(tempo: Int) -> Text { "Dadd9 Bm7 Gmaj7 Asus4, with 2 divers at {tempo} bpm" }

// This leaves the page asking whether to remove it.
fn press_bin(tab: BrowserTab, description: Str) {
  tab.click("Scenes")
  tab.click("Remove {description}")
}

fn remove_earlier(tab: BrowserTab, description: Str, answer: Str = "Remove") {
  press_bin(tab, description)
  tab.click(answer)
}

test "an earlier piece is removed only once that's confirmed, and the one that's playing plays on" {
  set_time_limit(2m)
  tab = open_page()
  keep_pieces(tab, [81, 82, 83])
  wait(8s)
  remove_earlier(tab, first_light_at(82), answer: "Cancel")
  expect earlier_tempos(tab) == [81, 82, 83]
  remove_earlier(tab, first_light_at(82))
  expect earlier_tempos(tab) == [81, 83] and tab.is_visible("2 groups on Bm7")
  tab.reload()
  expect earlier_tempos(tab) == [81, 83] and tab.value("Tempo") == "66"
  expect not tab.screen().contains("couldn't be read")
}

test "an earlier piece can be removed with the keys" {
  tab = open_page()
  keep_pieces(tab, [81, 82, 83])
  for (answer, left) in [("escape", 3), ("tab enter", 2)] {
    tab.press_in("Scenes", "enter")
    for key in ["end", "up", "up", "enter"] { tab.press(key) }
    expect tab.has_text(css("dialog"), "at 82 bpm")
    for key in answer.split(' ') { tab.press(key) }
    expect tab.is_focused("Scenes") and earlier_tempos(tab).size == left
  }

  expect earlier_tempos(tab) == [81, 83]
}

test "the piece that was asked about is the one removed, whatever another tab does meanwhile" {
  set_time_limit(2m)
  (tab, other) = (open_page(), open_page())
  keep_pieces(tab, [81, 82, 83])
  press_bin(tab, first_light_at(82))
  wait(200ms)
  keep_pieces(other, [84])
  if each(false, true) { remove_earlier(other, first_light_at(82)) }
  tab.click("Remove")
  wait(200ms)
  expect earlier_tempos(tab) == [84, 81, 83] and earlier_tempos(other) == [84, 81, 83]
}

test "a piece that can't be read is announced until it's removed" {
  tab = open_with_second_of_three_damaged()
  for (answer, is_announced) in [("Cancel", true), ("Remove", false)] {
    remove_earlier(tab, "1 unreadable piece", answer: answer)
    tab.reload()
    expect tab.screen().contains("couldn't be read") == is_announced
    expect earlier_tempos(tab) == [81, 83]
  }
}

test "a piece is kept again when Undo or Redo brings back another" {
  set_time_limit(2m)
  button = each("Undo", "Redo")
  tab = open_page()
  apply(tab, "Em A7")
  pick_scene(tab, "Slow Tide")
  if button == "Undo" { pick_scene(tab, "Em A7") } else { tab.click("Undo") }
  remove_earlier(tab, "Em A7, with 2 divers at 66 bpm")
  tab.click(button)
  tab.reload()
  expect chord_names(tab) == ["Fmaj7", "Cadd9"] and earlier_chords(tab) == ["Em A7"]
}

test "undoing and redoing ordinary edits adds nothing to Scenes" {
  tab = open_page()
  apply(tab, "Em A7")
  tab.type("Tempo", "91")
  for button in ["Undo", "Undo", "Redo"] { tab.click(button) }
  tab.reload()
  expect chord_names(tab) == ["Em", "A7"] and tab.value("Tempo") == "66"
  expect earlier_chords(tab).is_empty()
}

fn own_piece_in(tab: BrowserTab) -> Piece { saved_piece(tab) else Scene.first_light.piece() }

fn listed_in(tab: BrowserTab) -> List<Piece> {
  text = tab.stored(:local, "shelf") else return []
  (read_shelf(text) else panic("the page saves what it can read")).pieces
}

// For each step that could be undone or redone, whether it was the opening of another piece.
data Openings { undos: List<Bool> = [], redos: List<Bool> = [] }

// Makes a move at random, and returns whether that put another piece in the saved one's place.
fn move_at_random(tab: BrowserTab, edit openings: Openings, edit chance: random.Rng) -> Bool {
  (before, is_shared) = (own_piece_in(tab), tab.address().contains("piece"))
  roll = chance.below(10)
  if roll < 4 and openings.undos.pop() is some(is_opening) {
    tab.click("Undo")
    openings.redos.push(is_opening)
    return is_opening
  }

  if roll < 6 and openings.redos.pop() is some(is_opening) {
    tab.click("Redo")
    openings.undos.push(is_opening)
    return is_opening
  }

  if roll == 6 and not is_shared {
    var sent = Scene.carousel.piece()
    sent.tempo = 80 + chance.below(20)
    tab.visit(link_to(sent))
    openings = Openings {}
    return false
  }

  is_opening = chance.below(2) == 0
  if is_opening {
    // This opens First Light, or the oldest of the earlier pieces.
    tab.click("Scenes")
    keys = if listed_in(tab).is_empty() or roll % 2 == 0 {
      ["home", "enter"].list()
    } else {
      ["end", "up", "enter"]
    }

    for key in keys { tab.press(key) }
  } else {
    tab.click("Reverse diver 1")
  }

  if own_piece_in(tab) == before { return false }
  if is_shared { openings.undos.push(true) }
  openings.undos.push(is_opening)
  openings.redos.clear()
  is_opening or is_shared
}

test "Scenes gains the saved piece just when another takes its place, however that comes" {
  set_time_limit(3m)
  tab = open_page()
  tab.click("Pause")
  var chance = random.new(each(0..4)), openings = Openings {}
  for _ in 0..30 {
    // As far as this tab can tell, another has removed them all.
    if chance.below(2) == 0 { tab.store(:local, "shelf", none) }
    (before, listed) = (own_piece_in(tab), listed_in(tab))
    is_replaced = move_at_random(tab, edit openings, edit chance)
    wait(200ms)
    can_be_opened = listed.has(before) or Scene.all.any(scene => scene.piece() == before)
    expect listed_in(tab)
      == if is_replaced and not can_be_opened { [before] + listed } else { listed }
  }
}

const not_saved = "This piece isn't being saved, since the browser has no room for it."

// Em A7 is saved at 91, and Still Water plays at 70 with no room for the two.
fn open_with_no_room() -> BrowserTab {
  tab = open_page()
  apply(tab, "Em A7")
  tab.type("Tempo", "91")
  tab.set_storage_full(true)
  pick_scene(tab, "Still Water")
  tab.type("Tempo", "70")
  expect tab.is_visible(not_saved) and earlier_tempos(tab) == [91]
  tab
}

test "once there's room, the next change saves every piece that was replaced meanwhile" {
  tab = open_with_no_room()
  pick_scene(tab, "Slow Tide")
  tab.set_storage_full(false)
  tab.type("Tempo", "72")
  wait(1s)
  expect tab.count(role(:alert)) == 0
  tab.reload()
  expect chord_names(tab) == ["Fmaj7", "Cadd9"] and tab.value("Tempo") == "72"
  expect earlier_tempos(tab) == [70, 91]
}

test "with no room, undoing a scene goes back to the saved piece, and ends the warning" {
  tab = open_with_no_room()
  for _ in 0..2 { tab.click("Undo") }
  wait(1s)
  expect chord_names(tab) == ["Em", "A7"] and earlier_tempos(tab).is_empty()
  expect tab.count(role(:alert)) == 0
  tab.click("Redo")
  expect tab.is_visible(not_saved) and saved_piece(tab)?.tempo == 91
}

test "a piece that's listed under Scenes but isn't saved is announced" {
  tab = open_with_no_room()
  pick_scene(tab, "Em A7")
  wait(1s)
  expect earlier_tempos(tab) == [70] and not tab.is_visible(not_saved)
  expect tab.has_text(role(:alert), "no room to save every piece under Scenes")
}

test "a saved piece that's removed while it waits for room stays removed" {
  tab = open_with_no_room()
  remove_earlier(tab, "Em A7, with 2 divers at 91 bpm")
  expect tab.is_visible("Your changes couldn't be saved on this device.")
  tab.set_storage_full(false)
  tab.type("Tempo", "72")
  tab.reload()
  expect tab.value("Tempo") == "72" and earlier_tempos(tab).is_empty()
}

test "what another tab saves while this one has no room is kept too" {
  set_time_limit(2m)
  tab = open_with_no_room()
  tab.set_storage_full(false)
  other = open_page()
  pick_scene(other, "Slow Tide")
  other.type("Tempo", "80")
  wait(200ms)
  expect tab.value("Tempo") == "70" and earlier_tempos(tab) == [91]
  tab.type("Tempo", "72")
  wait(200ms)
  expect other.value("Tempo") == "72" and earlier_tempos(other) == [80, 91]
}

test "a piece that a tab hasn't heard of isn't lost to its scene" {
  tab = open_page()
  tab.type("Tempo", "91")
  tab.store(:local, "piece", stored_piece(92), is_heard: false)
  pick_scene(tab, "Slow Tide")
  expect earlier_tempos(tab) == [91, 92]
}

test "a removal that can't be saved is announced, and the piece stays listed" {
  tab = open_page()
  keep_pieces(tab, [81])
  tab.set_storage_full(true)
  remove_earlier(tab, first_light_at(81))
  expect tab.is_visible("This browser wouldn't remove that.") and earlier_tempos(tab) == [81]
}

test "a warning that's dismissed comes back for the next piece, even one that Undo brings back" {
  tab = open_with_no_room()
  tab.click(css(".unsaved button"))
  tab.type("Tempo", "71")
  expect not tab.is_visible(not_saved)
  pick_scene(tab, "Slow Tide")
  expect tab.is_visible(not_saved)
  tab.click(css(".unsaved button"))
  tab.click("Undo")
  expect tab.is_visible(not_saved)
}

test "a scene that couldn't be saved doesn't later replace another tab's first piece" {
  tab = open_page()
  tab.set_storage_full(true)
  pick_scene(tab, "Slow Tide")
  tab.set_storage_full(false)
  open_page().type("Tempo", "91")
  wait(200ms)
  tab.type("Tempo", "72")
  expect saved_piece(tab)?.tempo == 72 and earlier_tempos(tab) == [91]
}

test "a piece whose last change couldn't be saved is kept both with and without it" {
  tab = open_page()
  apply(tab, "Em A7")
  tab.type("Tempo", "91")
  tab.set_storage_full(true)
  tab.click("Add diver")
  expect tab.is_visible("Your changes couldn't be saved on this device.")
  tab.set_storage_full(false)
  pick_scene(tab, "Slow Tide")
  expect tab.count(css(".unsaved")) == 0
  tab.reload()
  expect chord_names(tab) == ["Fmaj7", "Cadd9"] and earlier_chords(tab) == ["Em A7", "Em A7"]
  tab.click("Scenes")
  expect tab.texts(css(".earlier small"))
    == ["Yours, with 3 divers at 91 bpm", "Yours, with 2 divers at 91 bpm"]
}

test "a saved piece and earlier pieces that can't be read are both announced" {
  tab = open_page()
  for key in ["piece", "shelf"] { tab.store(:local, key, "\{") }
  tab.reload()
  expect tab.texts(css(".toast")).map(text => text.cut('.').0)
    == ["Your earlier pieces couldn't be read", "Your saved piece couldn't be read"]
}

test "changes of tempo are undone together until another edit, which From the start isn't" {
  tab = open_page()
  tab.type("Tempo", "41")
  tab.click("From the start")
  tab.type("Tempo", "99")
  tab.click("Add chord")
  tab.type("Tempo", "80")
  for (chord_count, tempo) in [(5, "99"), (4, "99"), (4, "66")] {
    tab.click("Undo")
    expect chord_names(tab).size == chord_count and tab.value("Tempo") == tempo
  }

  expect tab.is_disabled("Undo")
}

test "each route's nudges are undone together, and apart from its removal" {
  tab = open_page()
  routes = ["1", "2"].map(number => css(".route:nth-child({number})"))
  buoys = ["1", "2"].map(number => css(".routes .buoy", text: number))
  began = routes.map(route => tab.attribute(route, "d"))
  for _ in 0..2 { tab.press_in(buoys[0], "down") }
  for _ in 0..2 { tab.press_in(buoys[1], "up") }
  moved = routes.map(route => tab.attribute(route, "d"))
  expect moved[0] != began[0] and moved[1] != began[1]
  tab.press_in(buoys[1], "backspace")
  expect diver_numbers(tab) == ["1"]
  for (first, second) in [(moved[0], moved[1]), (moved[0], began[1]), (began[0], began[1])] {
    tab.click("Undo")
    expect routes.map(route => tab.attribute(route, "d")) == [first, second]
  }
}

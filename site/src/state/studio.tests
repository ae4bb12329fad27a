// These edit, open and undo at random, and see which pieces are kept.
import random
import test_tabs { BrowserTab, wait }
import ../helpers { link_to, open_page, pick_scene, saved_piece }
import ../scenes { Scene }
import ../shelf { read_shelf }

with test_tabs

type Move = compose | try_scene | open_link | reopen_last | undo | redo | reload | change_tabs

// Each piece that's composed here gets a tempo of its own, faster than any scene's.
fn own_tempo(tab: BrowserTab) -> Int? {
  own = try saved_piece(tab)
  if own.tempo > 76 { own.tempo } else { none }
}

fn own_piece_in(tab: BrowserTab) -> Piece { saved_piece(tab) else Scene.first_light.piece() }

fn listed_in(tab: BrowserTab) -> List<Piece> {
  text = tab.stored(:local, "shelf") else return []
  (read_shelf(text) else panic("the page saves what it can read")).pieces
}

// For each step that could be undone or redone, whether it was the opening of another piece.
data Openings { undos: List<Bool> = [], redos: List<Bool> = [] }

// Makes a move at random, and returns whether that put another piece in the saved one's place.
fn move_at_random(tab: BrowserTab, edit openings: Openings, edit chance: random.Rng) -> Bool {
  (before, is_shared) = (own_piece_in(tab), tab.address().contains("piece"))
  roll = chance.below(10)
  if roll < 4 and openings.undos.pop() is some(is_opening) {
    tab.click("Undo")
    openings.redos.push(is_opening)
    return is_opening
  }

  if roll < 6 and openings.redos.pop() is some(is_opening) {
    tab.click("Redo")
    openings.undos.push(is_opening)
    return is_opening
  }

  if roll == 6 and not is_shared {
    var sent = Scene.carousel.piece()
    sent.tempo = 80 + chance.below(20)
    tab.visit(link_to(sent))
    openings = Openings {}
    return false
  }

  is_opening = chance.below(2) == 0
  if is_opening {
    // This opens First Light, or the oldest of the earlier pieces.
    tab.click("Scenes")
    keys = if listed_in(tab).is_empty() or roll % 2 == 0 {
      ["home", "enter"].list()
    } else {
      ["end", "up", "enter"]
    }

    for key in keys { tab.press(key) }
  } else {
    tab.click("Reverse diver 1")
  }

  if own_piece_in(tab) == before { return false }
  if is_shared { openings.undos.push(true) }
  openings.undos.push(is_opening)
  openings.redos.clear()
  is_opening or is_shared
}

// A run takes seconds in Chromium, so these are a few long ones, drawn from seeds.
test "a composed piece only goes when it's rewritten, whatever else is done" {
  set_time_limit(3m)
  var tab = open_page(), replaced = Set<Int>()
  var chance = random.new(each(0..4))
  var moves = Move.all.list() + Move.all + List.filled(7, Move.compose)
  chance.shuffle(edit moves)
  tab.type("Tempo", "100")
  for i, move in moves {
    before = own_tempo(tab)
    is_rewrite = move is :undo | :redo or (move == :compose and not tab.address().contains("piece"))
    match move {
      :compose => tab.type("Tempo", "{77 + i}")
      :try_scene => pick_scene(tab, "Slow Tide")
      :open_link => tab.visit(link_to(Scene.carousel.piece()))
      :reopen_last => {
        tab.click("Scenes")
        for key in ["end", "up", "enter"] { tab.press(key) }
      }
      :undo => tab.press("ctrl+z")
      :redo => tab.press("ctrl+shift+z")
      :reload => tab.reload()
      :change_tabs => replace(edit tab, open_page()).close()
    }

    if before is some(tempo) and own_tempo(tab) != tempo and not is_rewrite { replaced.add(tempo) }
  }

  expect not replaced.is_empty()
  tab.reload()
  for tempo in replaced {
    pick_scene(tab, "{tempo} bpm")
    expect tab.value("Tempo") == "{tempo}"
  }
}

test "Scenes gains the saved piece just when another takes its place, however that comes" {
  set_time_limit(3m)
  tab = open_page()
  tab.click("Pause")
  var chance = random.new(each(0..4)), openings = Openings {}
  for _ in 0..30 {
    // As far as this tab can tell, another has removed them all.
    if chance.below(2) == 0 { tab.store(:local, "shelf", none) }
    (before, listed) = (own_piece_in(tab), listed_in(tab))
    is_replaced = move_at_random(tab, edit openings, edit chance)
    wait(200ms)
    can_be_opened = listed.has(before) or Scene.all.any(scene => scene.piece() == before)
    expect listed_in(tab)
      == if is_replaced and not can_be_opened { [before] + listed } else { listed }
  }
}

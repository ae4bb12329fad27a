import test_tabs { css, wait }
import ../helpers { apply, chord_names, diver_numbers, earlier_chords, open_page, pick_scene }
import ./helpers as state { remove_earlier }

with test_tabs

test "changes of tempo are undone together until another edit, which From the start isn't" {
  tab = open_page()
  tab.type("Tempo", "41")
  tab.click("From the start")
  tab.type("Tempo", "99")
  tab.click("Add chord")
  tab.type("Tempo", "80")
  for (chord_count, tempo) in [(5, "99"), (4, "99"), (4, "66")] {
    tab.click("Undo")
    expect chord_names(tab).size == chord_count and tab.value("Tempo") == tempo
  }

  expect tab.is_disabled("Undo")
}

test "each route's nudges are undone together, and apart from its removal" {
  tab = open_page()
  routes = ["1", "2"].map(number => css(".route:nth-child({number})"))
  buoys = ["1", "2"].map(number => css(".routes .buoy", text: number))
  began = routes.map(route => tab.attribute(route, "d"))
  for _ in 0..2 { tab.press_in(buoys[0], "down") }
  for _ in 0..2 { tab.press_in(buoys[1], "up") }
  moved = routes.map(route => tab.attribute(route, "d"))
  expect moved[0] != began[0] and moved[1] != began[1]
  tab.press_in(buoys[1], "backspace")
  expect diver_numbers(tab) == ["1"]
  for (first, second) in [(moved[0], moved[1]), (moved[0], began[1]), (began[0], began[1])] {
    tab.click("Undo")
    expect routes.map(route => tab.attribute(route, "d")) == [first, second]
  }
}

test "undoing and redoing ordinary edits adds nothing to Scenes" {
  tab = open_page()
  apply(tab, "Em A7")
  tab.type("Tempo", "91")
  for button in ["Undo", "Undo", "Redo"] { tab.click(button) }
  tab.reload()
  expect chord_names(tab) == ["Em", "A7"] and tab.value("Tempo") == "66"
  expect earlier_chords(tab).is_empty()
}

test "a scene starts again from unison, and Undo brings back the piece that it replaced" {
  tab = open_page()
  tab.click("Add diver")
  wait(7s)
  pick_scene(tab, "Slow Tide")
  expect chord_names(tab) == ["Fmaj7", "Cadd9"] and diver_numbers(tab) == ["1"]
  expect tab.texts(css(".voices li")) == ["F3 root 144 fish"]
  tab.click("Undo")
  expect chord_names(tab)[0] == "Dadd9" and diver_numbers(tab) == ["1", "2", "3"]
}

test "a piece is kept again when Undo or Redo brings back another" {
  set_time_limit(2m)
  button = each("Undo", "Redo")
  tab = open_page()
  apply(tab, "Em A7")
  pick_scene(tab, "Slow Tide")
  if button == "Undo" { pick_scene(tab, "Em A7") } else { tab.click("Undo") }
  remove_earlier(tab, "Em A7, with 2 divers at 66 bpm")
  tab.click(button)
  tab.reload()
  expect chord_names(tab) == ["Fmaj7", "Cadd9"] and earlier_chords(tab) == ["Em A7"]
}

test "two tabs share one piece, and neither can undo the other's work" {
  (first, second) = (open_page(), open_page())
  first.click("Add diver")
  second.click("Add chord")
  wait(200ms)
  for tab in [first, second] {
    expect diver_numbers(tab).size == 3 and chord_names(tab).size == 5
  }

  expect first.is_disabled("Undo") and second.is_enabled("Undo")
}

import test_tabs { css, role, wait }
import ../helpers { chord_names, diver_numbers, open_page, pick_scene }

with test_tabs

test "a piece is still there after a reload" {
  tab = open_page()
  tab.click("Remove diver 1")
  tab.click("Add chord")
  tab.type("Tempo", "52")
  route = tab.attribute(css(".route"), "d")
  tab.reload()
  expect diver_numbers(tab) == ["2"] and chord_names(tab).size == 5 and tab.value("Tempo") == "52"
  expect tab.attribute(css(".route"), "d") == route
}

test "a scene starts again from unison, and Undo brings back the piece that it replaced" {
  tab = open_page()
  tab.click("Add diver")
  wait(7s)
  pick_scene(tab, "Slow Tide")
  expect chord_names(tab) == ["Fmaj7", "Cadd9"] and diver_numbers(tab) == ["1"]
  expect tab.texts(css(".voices li")) == ["F3 root 144 fish"]
  tab.click("Undo")
  expect chord_names(tab)[0] == "Dadd9" and diver_numbers(tab) == ["1", "2", "3"]
}

test "a piece that a scene replaced can still be opened after a reload" {
  tab = open_page()
  tab.click("Add chord")
  tab.click("Remove diver 1")
  pick_scene(tab, "Slow Tide")
  tab.reload()
  pick_scene(tab, "Dadd9 Bm7 Gmaj7 Asus4 Dsus4")
  expect chord_names(tab).size == 5 and diver_numbers(tab) == ["2"]
}

test "two tabs share one piece, and neither can undo the other's work" {
  (first, second) = (open_page(), open_page())
  first.click("Add diver")
  second.click("Add chord")
  wait(200ms)
  for tab in [first, second] {
    expect diver_numbers(tab).size == 3 and chord_names(tab).size == 5
  }

  expect first.is_disabled("Undo") and second.is_enabled("Undo")
}

test "a saved piece that's damaged gives way to the first scene" {
  tab = open_page()
  tab.click("Add chord")
  text = tab.stored(:local, "piece") else panic("the piece was saved")
  tab.store(:local, "piece", text.replace(`"number":2`, `"number":1`))
  tab.reload()
  expect chord_names(tab).size == 4 and diver_numbers(tab) == ["1", "2"]
}

test "composing goes on when nothing can be saved" {
  tab = open_page()
  tab.set_storage_full(true)
  tab.click("Add diver")
  tab.click("Add diver")
  expect diver_numbers(tab).size == 4 and tab.count(role(:alert)) == 1
}

import test_tabs { css, open_tab, wait }
import ../helpers {
  apply, chord_names, copied_link, diver_numbers, earlier_chords, link_to, move_chord, open_page,
  pick_scene,
}
import ../scenes { Scene }

with test_tabs

test "a friend who opens a link gets the same piece" {
  tab = open_page()
  pick_scene(tab, "Carousel")
  tab.click("Remove diver 2")
  friend = open_tab(copied_link(tab), browser: "friend")
  expect chord_names(friend) == ["C6", "E7", "Am7", "Fmaj7", "Dm7", "G7"]
  expect diver_numbers(friend) == ["1", "3"] and friend.value("Tempo") == "76"
  last_route = css(".route:last-child")
  expect friend.attribute(last_route, "d") == tab.attribute(last_route, "d")
}

test "a link leaves one's own piece alone, and Undo reaches that even after a change" {
  tab = open_page()
  address = copied_link(tab)
  pick_scene(tab, "Slow Tide")
  tab.visit(address)
  expect chord_names(tab).size == 4 and tab.is_disabled("Undo")
  expect chord_names(open_page()) == ["Fmaj7", "Cadd9"]

  tab.click("Add chord")
  wait(200ms)
  expect chord_names(tab).size == 5 and not tab.address().contains("piece")
  tab.click("Undo")
  expect chord_names(tab).size == 4
  tab.click("Undo")
  expect chord_names(tab) == ["Fmaj7", "Cadd9"]
}

test "Back returns from a link to one's own piece, with nothing to undo and nothing set aside" {
  tab = open_page()
  apply(tab, "Em A7")
  var sent = Scene.still_water.piece()
  sent.apply_line("D")
  tab.visit(link_to(sent))
  expect chord_names(tab) == ["D"]
  tab.back()
  expect chord_names(tab) == ["Em", "A7"] and tab.value("Tempo") == "66"
  expect tab.is_disabled("Undo") and earlier_chords(tab).is_empty()
}

test "one's own piece outlasts a change to a link in another tab, which is then closed" {
  tab = open_page()
  address = copied_link(tab)
  tab.click("Add chord")
  other = open_page(address: address)
  other.type("Tempo", "67")
  other.close()
  wait(200ms)
  expect chord_names(tab).size == 4 and tab.is_disabled("Undo")
  pick_scene(tab, "Dadd9 Bm7 Gmaj7 Asus4 Dsus4")
  expect chord_names(tab).size == 5 and tab.value("Tempo") == "66"
}

test "a link that's opened in the middle of a performance plays from the start" {
  tab = open_page()
  address = copied_link(tab)
  wait(8s)
  expect tab.is_visible("2 groups on Bm7")
  tab.visit(address)
  expect tab.is_visible("Unison on Dadd9")
}

test "a damaged link says so" {
  tab = open_page(address: "/#piece=eyJkaXZl")
  expect tab.is_visible("That link is damaged, so this is your own piece.")
  expect chord_names(tab).size == 4
}

test "the saved score is a picture with a line for each time through the chords" {
  set_time_limit(2m)
  tab = open_page()
  tab.type("Tempo", "100")
  tab.type("Length of a chord", "4 beats a chord")
  tab.click("Save score")
  wait(10s)
  tab.click("Save score")

  // A PNG file gives its height at this place.
  expect tab.downloads().map(file => file.body.be32(20)) == [610, 920]
  expect tab.downloads()[0].name == "a-chord-of-snappers.png"
}

test "a link and a scene each begin on their first chord, though they have the same ones" {
  tab = open_page()
  tab.click("Pause")
  move_chord(tab, "Dadd9", 2)
  address = copied_link(tab)
  for _ in 0..2 {
    pick_scene(tab, "First Light")
    wait(200ms)
    expect tab.is_visible("Unison on Dadd9")
    tab.visit(address)
    expect tab.is_visible("Unison on Bm7")
  }
}

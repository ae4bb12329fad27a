import random
import test_tabs { BrowserTab, css, wait }
import ../helpers { diver_numbers, drag_through, open_page, saved_piece, sea_scale }

with test_tabs

const square: List<(Int, Int)> = [(100, 100), (300, 100), (300, 300), (100, 300)]

// Whether the last route's left, top, right and bottom are at these places in the sea.
fn last_route_spans(tab: BrowserTab, edges: [F64]) -> Bool {
  sea = tab.bounding_box(css(".routes"))
  box = tab.bounding_box(css(".route:last-child"))
  (across, down) = sea_scale(tab)
  (left, top) = ((box.x - sea.x) / across, (box.y - sea.y) / down)
  found = [left, top, left + box.width / across, top + box.height / down]
  for i, edge in edges {
    if not found[i].is_near(edge, 4.0) { return false }
  }

  true
}

fn draw_square(tab: BrowserTab) {
  drag_through(tab, square)
  tab.pointer_up()
}

test "a loop that's drawn becomes a diver's route, just where it was drawn" {
  tab = open_page()
  draw_square(tab)
  expect diver_numbers(tab) == ["1", "2", "3"]
  expect last_route_spans(tab, [100.0, 100.0, 300.0, 300.0])
  expect tab.value("Lap of diver 3") == "8"
}

const pen_name = "Draw a route with the keys"

fn press_all(tab: BrowserTab, keys: Str) {
  for key in keys.split(' ') { tab.press(key) }
}

test "a loop can be drawn with the keys alone" {
  tab = open_page()
  tab.focus("Listen")
  tab.press("tab")
  expect tab.is_focused(pen_name)
  press_all(tab, "space right right right right space up up up space")
  press_all(tab, "left left left left enter")
  expect diver_numbers(tab) == ["1", "2", "3"]
  tab.press("tab")
  expect last_route_spans(tab, [600.0, 240.0, 720.0, 330.0])
}

test "the pen keeps its corners while it's put down, until Escape abandons them" {
  tab = open_page()
  tab.focus(pen_name)
  press_all(tab, "space right right space down down tab")
  expect tab.count(css(".stroke")) == 0
  tab.press("shift+tab")
  expect tab.attribute(css(".stroke"), "points") == "600,330 660,330 660,390"
  expect tab.is_visible("Arrow keys move the pen, Space marks a corner, and Enter closes the loop.")
  press_all(tab, "escape enter")
  expect tab.attribute(css(".stroke"), "points") == "660,390" and diver_numbers(tab) == ["1", "2"]
}

fn last_route(tab: BrowserTab) -> Route {
  piece = saved_piece(tab) else panic("the piece was saved")
  piece.divers.last()?.route else panic("there's a diver")
}

test "the keys draw the same route as the pointer, whatever its shape" {
  set_time_limit(2m)
  var chance = random.new(each(0..3)), x = 600, y = 330
  corners = List.filled_by(5, _ => (30 + 30 * chance.below(39), 30 + 30 * chance.below(21)))
  tab = open_page()
  drag_through(tab, corners)
  tab.pointer_up()
  by_pointer = last_route(tab)

  tab.focus(pen_name)
  for (to_x, to_y) in corners {
    for _ in 0..(to_x - x).abs() / 30 {
      tab.press(if to_x < x { "left" } else { "right" })
    }

    for _ in 0..(to_y - y).abs() / 30 {
      tab.press(if to_y < y { "up" } else { "down" })
    }

    tab.press("space")
    (x, y) = (to_x, to_y)
  }

  tab.press("enter")
  expect diver_numbers(tab) == ["1", "2", "3", "4"]
  by_keys = last_route(tab)
  for i, arc in by_keys.arcs() {
    expect arc.control.distance_to(by_pointer.arcs()[i].control) < 4.0
  }
}

test "a click draws nothing, and says what to do" {
  tab = open_page()
  drag_through(tab, [(100, 100), (105, 100)])
  tab.pointer_up()
  expect diver_numbers(tab) == ["1", "2"] and tab.is_disabled("Undo")
  expect tab.is_visible("Hold and drag to draw a loop for a diver to swim.")
}

test "Escape abandons a stroke" {
  tab = open_page()
  drag_through(tab, square)
  expect tab.count(css(".stroke")) == 1
  tab.press("escape")
  tab.pointer_up()
  expect tab.count(css(".stroke")) == 0 and diver_numbers(tab) == ["1", "2"]
}

test "a touch that's interrupted leaves no route, and a second finger doesn't spoil one" {
  tab = open_page()
  sea = css(".routes")
  (across, down) = sea_scale(tab)
  tab.finger_down(sea, 50.0, 50.0)
  tab.finger_move(sea, 200.0, 200.0)
  tab.cancel_touch()
  expect tab.count(css(".stroke")) == 0 and diver_numbers(tab) == ["1", "2"]

  tab.finger_down(sea, 100.0 * across, 100.0 * down)
  tab.finger_move(sea, 300.0 * across, 100.0 * down)
  tab.finger_down(sea, 800.0, 400.0, finger: 2)
  tab.finger_move(sea, 700.0, 450.0, finger: 2)
  tab.finger_up(finger: 2)
  for (x, y) in square[2..] { tab.finger_move(sea, F64(x) * across, F64(y) * down) }
  tab.finger_up()
  expect diver_numbers(tab) == ["1", "2", "3"]
  expect last_route_spans(tab, [100.0, 100.0, 300.0, 300.0])
}

test "a buoy drags its route, as one step to undo" {
  tab = open_page()
  draw_square(tab)
  drag_through(tab, [(100, 110), (200, 150), (250, 210)])
  tab.pointer_up()
  expect diver_numbers(tab).size == 3 and last_route_spans(tab, [250.0, 200.0, 450.0, 400.0])
  tab.click("Undo")
  expect last_route_spans(tab, [100.0, 100.0, 300.0, 300.0])
  tab.click("Redo")
  expect last_route_spans(tab, [250.0, 200.0, 450.0, 400.0]) and tab.is_disabled("Redo")
}

test "the keys move a route and remove it" {
  tab = open_page()
  draw_square(tab)
  buoy = css(".routes .buoy", text: "3")
  for key in ["right", "right", "down"] { tab.press_in(buoy, key) }
  expect last_route_spans(tab, [130.0, 115.0, 330.0, 315.0])
  for key in ["left", "up", "up"] { tab.press_in(buoy, key) }
  expect last_route_spans(tab, [115.0, 85.0, 315.0, 285.0])
  tab.click("Undo")
  expect last_route_spans(tab, [100.0, 100.0, 300.0, 300.0])
  tab.press_in(buoy, "delete")
  expect diver_numbers(tab) == ["1", "2"]
}

test "a sixth diver is refused, with the reason" {
  tab = open_page()
  for _ in 0..3 { tab.click("Add diver") }
  expect tab.is_disabled("Add diver")
  draw_square(tab)
  expect diver_numbers(tab) == ["1", "2", "3", "4", "5"]
  expect tab.is_visible("All 5 divers are in the water. Remove one to draw another route.")
}

test "Add diver stays under the pointer, so that it can be pressed twice" {
  tab = open_page()
  before = tab.bounding_box("Add diver")
  tab.click("Add diver")
  expect tab.bounding_box("Add diver") == before
}

test "a diver's lap and direction can be changed, and only that diver's" {
  tab = open_page()
  tab.type("Lap of diver 2", "32 beats a lap")
  tab.click("Reverse diver 2")
  expect tab.value("Lap of diver 1") == "24" and tab.value("Lap of diver 2") == "32"
  expect tab.attribute("Reverse diver 1", "aria-pressed") == "false"
  expect tab.attribute("Reverse diver 2", "aria-pressed") == "true"
}

test "with the divers gone, the school comes back to unison" {
  set_time_limit(2m)
  tab = open_page()
  wait(7s)
  expect tab.count(css(".voices li")) > 1
  tab.click("Remove diver 1")
  tab.click("Remove diver 2")
  expect tab.is_visible("Nobody's in the water, so the school will sing in unison.")
  wait(12s)
  expect tab.texts(css(".voices .size")) == ["144 fish"]
}

import test_tabs { BoundingBox, BrowserTab, TestColor, css, wait }
import ../helpers { open_page }

with test_tabs

fn middle(box: BoundingBox) -> (F64, F64) { (box.x + box.width / 2.0, box.y + box.height / 2.0) }

// The solid colors that are painted in a small square round an element.
fn colors_under(tab: BrowserTab, target: Str) -> List<TestColor> {
  canvas = css(".sea canvas")
  corner = tab.bounding_box(canvas)
  (x, y) = middle(tab.bounding_box(target))
  colors = List.filled_by(25, i => {
    tab.color_at(canvas, x - corner.x + F64(i % 5 * 5 - 10), y - corner.y + F64(i / 5 * 5 - 10))
  })

  colors.filter(color => color.a == 255)
}

test "each note rides on fish of its own color, and its spot is on their side" {
  set_time_limit(2m)
  tab = open_page()
  wait(7s)
  tab.click("Pause")
  wait(1s)
  (root, third) = (css(".note-tag", text: "D3"), css(".note-tag", text: "F♯4"))
  expect colors_under(tab, root).any(color => color.r > color.g * 3 / 2)
  expect colors_under(tab, third).any(color => color.g > color.b * 3 / 2)

  spots = tab.bounding_boxes(css(".spot"))
  expect middle(tab.bounding_box(root)).0 < middle(tab.bounding_box(third)).0
  expect middle(spots[0]).0 < middle(spots[1]).0 and spots[0].width > spots[1].width
}

test "a new diver is painted at its buoy, and swims away from it" {
  set_time_limit(2m)
  tab = open_page()
  tab.click("Pause")
  tab.click("Add diver")
  wait(1s)
  buoy = css(".routes .buoy", text: "3")
  expect colors_under(tab, buoy).any(color => color.b > 240)
  tab.click("Play")
  wait(1s)
  expect not colors_under(tab, buoy).any(color => color.b > 240)
}

type Exit = by_button | by_key | by_undo | in_another_tab

test "a new diver begins at its buoy, even if one with its number left while the sea was paused" {
  set_time_limit(2m)
  tab = open_page()
  tab.click("Add diver")
  wait(2s)
  tab.click("Pause")
  buoy = css(".routes .buoy", text: "3")
  match each(Exit.by_button, Exit.by_key, Exit.by_undo, Exit.in_another_tab) {
    :by_button => tab.click("Remove diver 3")
    :by_key => tab.press_in(buoy, "delete")
    :by_undo => tab.click("Undo")
    :in_another_tab => open_page().click("Remove diver 3")
  }

  wait(200ms)
  tab.click("Add diver")
  wait(1s)
  expect colors_under(tab, buoy).any(color => color.b > 240)
}

// Whether a pale line crosses the water just above where the second split happens.
fn shows_ring(tab: BrowserTab) -> Bool {
  colors = List.filled_by(50, i => tab.color_at(css(".sea canvas"), 545.0, F64(185 + i)))
  colors.any(color => color.a > 30 and color.r > 200 and color.b > 230)
}

test "a ring is drawn round a split until it has its voice" {
  set_time_limit(2m)
  tab = open_page()
  tab.set_frame_rate(10)
  wait(8300ms)
  expect shows_ring(tab) and tab.count(css(".note-tag")) == 2
  wait(500ms)
  expect not shows_ring(tab) and tab.count(css(".note-tag")) == 3
}

import test_tabs { BrowserTab, TestColor, css, wait }
import ../helpers { move_chord, open_page, pick_scene }

with test_tabs

// The strongest color near a point of the score, which is given as shares of its width and height.
fn color_near(tab: BrowserTab, across: F64, up: F64) -> TestColor {
  canvas = css(".staff canvas")
  box = tab.bounding_box(canvas)
  colors = [-3.0, 0.0, 3.0].map(
    dy => tab.color_at(canvas, box.width * across, box.height * (1.0 - up) + dy)
  )
  colors.max_by(color => color.a) else panic("there are three")
}

fn is_red(color: TestColor) -> Bool { color.a > 200 and color.r > color.g * 3 / 2 }
fn is_gold(color: TestColor) -> Bool { color.a > 200 and color.g > color.b * 3 / 2 }

// D3 and F♯4 are the root and third of the first chord, and B2 is the root of the second.
const d3 = 0.285
const f_sharp4 = 0.685
const b2 = 0.21

test "the braid shows each voice at its note, from when it began" {
  set_time_limit(2m)
  tab = open_page()
  wait(11s)
  expect is_red(color_near(tab, 0.1, d3)) and color_near(tab, 0.1, f_sharp4).a == 0
  expect is_red(color_near(tab, 0.23, d3)) and is_gold(color_near(tab, 0.23, f_sharp4))
  expect is_red(color_near(tab, 0.35, b2)) and color_near(tab, 0.35, d3 + 0.05).a == 0
  expect color_near(tab, 0.42, b2).a == 0

  // Another chord makes the same braid narrower, and a new size of window doesn't wipe it.
  tab.click("Pause")
  tab.click("Add chord")
  tab.resize(1100, 760)
  wait(1s)
  expect is_gold(color_near(tab, 0.23 * 0.8, f_sharp4)) and color_near(tab, 0.35, b2).a == 0
}

test "the next time through is written over a faded copy of the last" {
  set_time_limit(2m)
  tab = open_page()
  tab.type("Tempo", "100")
  tab.type("Length of a chord", "4 beats a chord")
  wait(11s)
  expect color_near(tab, 0.1, d3).a > 200
  expect 40 < color_near(tab, 0.4, b2).a < 100
}

test "each chord's notes are ruled behind the braid" {
  tab = open_page()
  expect tab.texts(css(".rules.playing small")) == ["D3", "F♯4", "A3", "E4"]
  expect tab.texts(css(".rules:nth-child(4) small")) == ["A2", "D4", "E4"]
}

test "the playhead keeps time, and a new scene begins on a clean score" {
  tab = open_page()
  tab.type("Tempo", "60")
  wait(6s)
  staff = tab.bounding_box(css(".staff"))
  expect ((tab.bounding_box(css(".playhead")).x - staff.x) / staff.width).is_near(6.0 / 32.0, 0.01)
  expect is_red(color_near(tab, 0.1, d3))
  pick_scene(tab, "Still Water")
  wait(1s)
  expect color_near(tab, 0.1, d3).a == 0
}

test "the braid carries on under a chord that's moved to the front, or to the end" {
  set_time_limit(2m)
  (places, start) = each((-1, 0.0), (2, 0.75))
  tab = open_page()
  wait(9s)
  move_chord(tab, "Bm7", places)
  wait(2s)
  expect is_red(color_near(tab, start + 0.07, b2)) and is_red(color_near(tab, start + 0.11, b2))
  expect color_near(tab, start + 0.04, b2).a == 0 and color_near(tab, start + 0.135, b2).a == 0
  expect 40 < color_near(tab, 0.29, b2).a < 100
}

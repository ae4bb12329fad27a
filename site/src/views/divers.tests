import test_tabs { BoundingBox, BrowserTab, css, open_blank_tab, wait }
import ../helpers { diver_numbers, pick_scene }

with test_tabs

// It's paused with five divers and several voices.
fn open_crowded_sea(has_touch: Bool) -> BrowserTab {
  tab = open_blank_tab()
  if has_touch { tab.add_touch_screen() }
  tab.visit("/")
  tab.set_frame_rate(4)
  pick_scene(tab, "Night Dive")
  tab.click("Add diver")
  wait(11s)
  tab.click("Pause")
  expect tab.count(css(".voices li")) > 2
  tab
}

fn holds(outer: BoundingBox, inner: BoundingBox) -> Bool {
  outer.x - 0.5 <= inner.x
    and inner.x + inner.width <= outer.x + outer.width + 0.5
    and outer.y - 0.5 <= inner.y
    and inner.y + inner.height <= outer.y + outer.height + 0.5
}

// A list that holds a whole row can be scrolled to any of them.
fn can_show_each_row(tab: BrowserTab, panel: Str) -> Bool {
  list = tab.bounding_box(css("{panel} :is(ul, ol)"))
  holds(tab.bounding_box(css(panel)), list)
    and tab.bounding_boxes(css("{panel} li"))
      .all(row => holds(list, BoundingBox { ..row, y: list.y }))
}

test "the divers can be seen and used on a phone held either way, and in a small window" {
  set_time_limit(3m)
  has_touch = each(true, false)
  tab = open_crowded_sea(has_touch)
  sizes: List<(Int, Int)> = if has_touch {
    [(844, 390), (780, 360), (932, 430), (667, 375), (320, 568)]
  } else {
    [(800, 600)]
  }

  for (width, height) in sizes {
    tab.resize(width, height)
    expect can_show_each_row(tab, ".divers") and can_show_each_row(tab, ".voices")
    expect not tab.overflows_horizontally(css("html"))
    tab.type("Lap of diver 5", "8 beats a lap")
    if has_touch { tab.tap("Reverse diver 5") } else { tab.click("Reverse diver 5") }
    expect tab.value("Lap of diver 5") == "8"
    expect tab.attribute("Reverse diver 5", "aria-pressed") == "true"
    if has_touch { tab.tap("Remove diver 5") } else { tab.click("Remove diver 5") }
    expect diver_numbers(tab) == ["1", "2", "3", "4"]
    tab.click("Add diver")
  }
}

// These have the sizes on both sides of each change in the layout.
test "on any screen, each diver and each voice can be brought wholly into view" {
  set_time_limit(3m)
  tab = open_crowded_sea(each(true, false))
  for _ in 0..3 { tab.click("Add chord") }
  for width in [320, 480, 760, 761, 820, 880, 1000, 1101, 1271, 1920] {
    for height in [320, 500, 620, 700, 760, 761, 1080] {
      tab.resize(width, height)
      expect can_show_each_row(tab, ".divers") and can_show_each_row(tab, ".voices")
      parts = tab.bounding_boxes(css(".instrument > header, .sea, .panel"))
      for i, part in parts { expect not parts[..i].any(other => other.overlaps(part)) }
      expect not tab.overflows_horizontally(css("html"))
      expect not tab.overflows_horizontally(css("aside :is(ul, ol)"))
    }
  }
}

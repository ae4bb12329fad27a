import test_tabs { BrowserTab, css, open_tab }

// Few frames make a test quick, and the performance takes the same steps at any rate.
pub fn open_page(address: Str = "/") -> BrowserTab {
  tab = open_tab(address)
  tab.set_frame_rate(5)
  tab
}

pub fn diver_numbers(tab: BrowserTab) -> List<Text> { tab.texts(css(".divers .buoy")) }

// Presses at the first point of the sea, and drags through the others without letting go.
pub fn drag_through(tab: BrowserTab, points: [(Int, Int)]) {
  for i, (x, y) in points {
    tab.point_at(css(".routes"), F64(x) * sea_scale(tab).0, F64(y) * sea_scale(tab).1)
    if i == 0 { tab.pointer_down() }
  }
}

pub fn sea_scale(tab: BrowserTab) -> (F64, F64) {
  box = tab.bounding_box(css(".routes"))
  (box.width / 1200.0, box.height / 660.0)
}

pub fn chord_names(tab: BrowserTab) -> List<Text> { tab.texts(css(".chord")) }

pub fn pick_scene(tab: BrowserTab, title: Str) {
  tab.click("Scenes")
  tab.click(css(".scene", showing: title))
}

pub fn apply(tab: BrowserTab, line: Str) {
  tab.click("Type chords")
  tab.type("Line of chords", line)
  tab.click("Apply")
  expect not tab.is_visible("Line of chords")
}

pub fn copied_link(tab: BrowserTab) -> Text {
  tab.click("Copy a link to this piece")
  copied = tab.copied() else panic("a link was copied")
  expect copied.starts_with("http")
  "/#{copied.cut('#').1 else panic("a link has a fragment")}"
}

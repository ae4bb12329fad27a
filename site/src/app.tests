import test_tabs { css, open_tab, wait }

with test_tabs

test "the school sings the root until the divers split it" {
  tab = open_tab("/")
  tab.set_frame_rate(5)
  wait(2s)
  expect tab.texts(css(".note-tag")) == ["D3"]
  wait(4s)
  expect tab.texts(css(".note-tag")) == ["D3", "F♯4"]
}

test "Pause holds everything still" {
  tab = open_tab("/")
  tab.set_frame_rate(5)
  wait(1s)
  tab.click("Pause")
  place = tab.attribute(css(".note-tag"), "style")
  wait(10s)
  expect tab.attribute(css(".note-tag"), "style") == place
  tab.click("Play")
  wait(1s)
  expect tab.attribute(css(".note-tag"), "style") != place
}

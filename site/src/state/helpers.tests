import json
import test_tabs { BrowserTab, css }
import ../scenes { Scene }

// First Light at another tempo, as it would be stored.
pub fn first_light_text(tempo: Int) -> Text {
  json.encode(Scene.first_light.piece()).replace(`"tempo":66`, "\"tempo\":{tempo}")
}

// Gives two divers the same number.
pub fn damage(piece: Str) -> Text { piece.replace(`"number":2`, `"number":1`) }

pub fn earlier_tempos(tab: BrowserTab) -> List<Int> {
  tab.click("Scenes")
  blurbs = tab.texts(css(".scene small"))
  tab.press("escape")
  blurbs[5..].map(blurb => blurb.split(' ').list()[5].to_int() else panic("it has a tempo"))
}

// This leaves the page asking whether to remove it.
pub fn press_bin(tab: BrowserTab, description: Str) {
  tab.click("Scenes")
  tab.click("Remove {description}")
}

pub fn remove_earlier(tab: BrowserTab, description: Str, answer: Str = "Remove") {
  press_bin(tab, description)
  tab.click(answer)
}

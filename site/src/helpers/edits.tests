// Making changes to the airspace, and seeing what they've left.
import json
import shading { vec2 }
import test_tabs { BrowserTab, css, open_tab }
import ../air/layout { Layout }
import ../air/saved { SavedLayout }
import ./on_map { stroke }

// The airspace as the browser has it.
pub fn saved_layout(tab: BrowserTab) -> Layout {
  json.decode<SavedLayout>(tab.stored(:local, "airspace") else return Layout.first()).layout()
}

pub fn runway_count(tab: BrowserTab) -> Int { tab.count(css("#dial .runway")) }

// The opening airspace has three runways, and no flower has more than four.
pub fn open_with_five_runways() -> BrowserTab {
  tab = open_tab("/")
  for y in [F32(-12), 12] { stroke(tab, "Runway", [vec2(15, y), vec2(7, y)]) }
  expect runway_count(tab) == 5
  tab
}

// Undoes everything, and returns how many steps that took.
pub fn undo_all(tab: BrowserTab) -> Int {
  var steps = 0
  while tab.is_enabled("Undo") {
    tab.press("control+z")
    steps += 1
  }

  steps
}

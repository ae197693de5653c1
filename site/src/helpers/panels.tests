// Reading the panels, and working their controls.
import test_tabs { BrowserTab, css }
import ../page/strips { strips }
import ./clock { world_shown }

// ## The card

pub fn picked(tab: BrowserTab) -> List<Text> { tab.texts(css("#card h2")) }

pub fn pick_in_line(tab: BrowserTab, callsign: Str) {
  tab.press("escape")
  for _ in 0..60 {
    tab.press("]")
    if tab.has_text(css("#card h2"), callsign) { return }
  }

  panic("{callsign} isn't in the line")
}

// What the card says of the aircraft that's picked.
pub data Card {
  size: Text,
  stage: Text,
  moved: Text,
  runway: Text,
  lands: Text,
  wait: Text,
  laps: Text,
}

pub fn card(tab: BrowserTab) -> Card {
  [size, stage, moved, runway, lands, wait, laps] =
    tab.texts(css("#card dd")) else panic("no card is showing")
  Card { size, stage, moved, runway, lands, wait, laps }
}

// This leaves the last in line picked.
pub fn end_of_line(tab: BrowserTab) -> Text {
  for _ in 0..15 { tab.press("]") }
  card(tab).lands
}

// ## The board

pub const empty_sky = "The sky is empty. Draw a route, or turn up the traffic."

pub fn called(tab: BrowserTab) -> List<Text> {
  tab.texts(css(".board button:has(.called) .callsign"))
}

// The board shows the same aircraft, with the same gaps, as in a world that nobody has touched.
pub fn expect_untouched(tab: BrowserTab) {
  untouched = strips(world_shown(tab).tower, 24)
  expect tab.texts(css(".callsign")) == untouched.map(strip => strip.callsign)
  expect tab.texts(css(".gap")) == untouched.filter_map(strip => strip.gap).map(gap => "{gap} s")
  expect tab.is_disabled("Undo")
}

// ## The wind

pub fn wind_and_runway(tab: BrowserTab) -> List<Text> { tab.texts(css("#wind, #runway")) }

// Steps the dial round by its keys, which move it ten degrees at a time.
pub fn swing_wind_to(tab: BrowserTab, degrees: Int) {
  from = tab.attribute(css("#dial"), "aria-valuenow")?.to_int() else panic("the dial has no value")
  for _ in 0..(from - degrees).floor_mod(360) / 10 { tab.press_in(css("#dial"), "left") }
  expect tab.texts(css("#wind")) == ["{degrees.zero_pad(3)}°"]
}

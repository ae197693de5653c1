// Helpers for tests that open the page and look at it.
import json
import shading { Vec2, vec2 }
import test_tabs { BrowserTab, TestColor, css, open_blank_tab, wait }
import ./air/flight { Flight }
import ./air/layout { Layout }
import ./air/saved { SavedLayout }
import ./air/world { World }

// The window is 700 pixels high, so a mile is seven pixels, and the airport is at (650, 350). The
// GPU is drawn in software, so nothing is drawn until a test asks for a picture. It starts paused.
pub fn open_world(has_touch_screen: Bool = true) -> BrowserTab {
  tab = open_blank_tab()
  tab.add_gpu()
  if has_touch_screen { tab.add_touch_screen() }
  tab.resize(1300, 700)
  tab.set_frame_rate(10)
  tab.set_gpu_drawing(false)
  tab.visit("/")
  tab.click("Pause")
  wait(300ms)
  tab
}

pub fn play_for(tab: BrowserTab, time: Duration) {
  tab.click("Play")
  wait(time)
  tab.click("Pause")
}

// Holds the wind at 240, and pauses the opening time-lapse at 1:00:00 or 2:00:00 exactly. That runs
// at eight seconds to the millisecond. Each wait ends with a frame, and it brakes at each frame, so
// a few short waits take off the odd seconds.
pub fn play_until_hour(tab: BrowserTab, hour: Int) {
  (short_waits, rest) = if hour == 1 { (5, 318ms) } else { (3, 842ms) }
  tab.click("Wind veers by itself")
  tab.click("Play")
  for _ in 0..short_waits { wait(25ms) }
  wait(rest)
  tab.click("Pause")
  expect clock_seconds(tab) == hour * 3600
}

pub fn take_picture(tab: BrowserTab) {
  tab.set_gpu_drawing(true)
  wait(100ms)
  tab.set_gpu_drawing(false)
}

pub fn color_on_map(tab: BrowserTab, at: Vec2) -> TestColor {
  tab.color_at(css("#map"), F64(650 + at.x * 7), F64(350 + at.y * 7))
}

pub fn clock_seconds(tab: BrowserTab) -> Int {
  var seconds = 0
  for part in tab.texts(css("#clock"))[0].split(':') {
    seconds = seconds * 60 + (part.to_int() else panic("the clock isn't a time"))
  }

  seconds
}

// The world is the same on every visit, so a copy of it says what an untouched page should show.
pub fn world_shown(tab: BrowserTab) -> World {
  var world = World.first()
  layout = Layout.first()
  for _ in 0..clock_seconds(tab) { world.tick(layout) }
  world
}

// The airspace as the browser has it.
pub fn saved_layout(tab: BrowserTab) -> Layout {
  json.decode<SavedLayout>(tab.stored(:local, "airspace") else return Layout.first()).layout()
}

pub fn place_of(flight: Flight, world: World) -> Vec2 {
  flight.leg.pose_at(F64(world.now()) + 0.5).at
}

pub fn point_on_map(tab: BrowserTab, at: Vec2) {
  tab.point_at(css("#map"), F64(650 + at.x * 7), F64(350 + at.y * 7))
}

// Presses at the first point and moves through the rest, but doesn't let go.
pub fn start_stroke(tab: BrowserTab, points: [Vec2]) {
  point_on_map(tab, points[0])
  tab.pointer_down()
  for point in points[1..] { point_on_map(tab, point) }
}

pub fn stroke(tab: BrowserTab, tool: Str, points: [Vec2]) {
  tab.click(tool)
  start_stroke(tab, points)
  tab.pointer_up()
}

// A stroke through pixels of the window. One pixel alone is a click.
pub fn drag_pixels(tab: BrowserTab, tool: Str, pixels: [(F32, F32)]) {
  stroke(tab, tool, pixels.map(((x, y)) => vec2(x - 650, y - 350) / 7))
}

// Size, stage, places moved, runway, landing time, wait and laps.
pub fn card(tab: BrowserTab) -> List<Text> { tab.texts(css("#card dd")) }

pub fn pick_in_line(tab: BrowserTab, callsign: Str) {
  tab.press("escape")
  for _ in 0..60 {
    tab.press("]")
    if tab.has_text(css("#card h2"), callsign) { return }
  }

  panic("{callsign} isn't in the line")
}

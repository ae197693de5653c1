// Opening the page, and running its clock.
import test_tabs { BrowserTab, css, open_blank_tab, wait }
import ../air/layout { Layout }
import ../air/world { World }

// The window is 700 pixels high, so a mile is seven pixels, and the airport is at (650, 350). The
// GPU is drawn in software, so nothing is drawn until a test asks for a picture. It starts paused.
pub fn open_world(has_touch_screen: Bool = true) -> BrowserTab {
  tab = open_blank_tab()
  tab.add_gpu()
  if has_touch_screen { tab.add_touch_screen() }
  tab.resize(1300, 700)
  tab.set_frame_rate(10)
  tab.set_gpu_drawing(false)
  tab.visit("/")
  tab.click("Pause")
  wait(300ms)
  tab
}

pub fn play_for(tab: BrowserTab, time: Duration) {
  tab.click("Play")
  wait(time)
  tab.click("Pause")
}

// Holds the wind at 240, and pauses the opening time-lapse at 1:00:00 or 2:00:00 exactly. That runs
// at eight seconds to the millisecond. Each wait ends with a frame, and it brakes at each frame, so
// a few short waits take off the odd seconds.
pub fn play_until_hour(tab: BrowserTab, hour: Int) {
  (short_waits, rest) = if hour == 1 { (5, 318ms) } else { (3, 842ms) }
  tab.click("Wind veers by itself")
  tab.click("Play")
  for _ in 0..short_waits { wait(25ms) }
  wait(rest)
  tab.click("Pause")
  expect clock_seconds(tab) == hour * 3600
}

pub fn open_at_hour(hour: Int) -> BrowserTab {
  tab = open_world()
  play_until_hour(tab, hour)
  tab
}

pub fn clock_seconds(tab: BrowserTab) -> Int {
  var seconds = 0
  for part in tab.texts(css("#clock"))[0].split(':') {
    seconds = seconds * 60 + (part.to_int() else panic("the clock isn't a time"))
  }

  seconds
}

// The world is the same on every visit, so a copy of it says what an untouched page should show.
pub fn world_shown(tab: BrowserTab) -> World {
  var world = World.first()
  layout = Layout.first()
  for _ in 0..clock_seconds(tab) { world.tick(layout) }
  world
}

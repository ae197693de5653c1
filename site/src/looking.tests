// Helpers for tests that open the page and look at it.
import shading { Vec2 }
import test_tabs { BrowserTab, TestColor, css, open_blank_tab, wait }
import ./air/layout { Layout }
import ./air/world { World }

// The window is 700 pixels high, so a mile is seven pixels, and the airport is at (650, 350). The
// GPU is drawn in software, so nothing is drawn until a test asks for a picture.
pub fn open_world() -> BrowserTab {
  tab = open_blank_tab()
  tab.add_gpu()
  tab.resize(1300, 700)
  tab.set_frame_rate(10)
  tab.set_gpu_drawing(false)
  tab.visit("/")
  wait(300ms)
  tab
}

pub fn take_picture(tab: BrowserTab) {
  tab.set_gpu_drawing(true)
  wait(100ms)
}

pub fn color_on_map(tab: BrowserTab, at: Vec2) -> TestColor {
  tab.color_at(css("#map"), F64(650 + at.x * 7), F64(350 + at.y * 7))
}

pub fn clock_seconds(tab: BrowserTab) -> Int {
  var seconds = 0
  for part in tab.texts(css("#clock"))[0].split(':') {
    seconds = seconds * 60 + (part.to_int() else panic("the clock isn't a time"))
  }

  seconds
}

// The world is the same on every visit, so a copy of it says what an untouched page should show.
pub fn world_shown(tab: BrowserTab) -> World {
  var world = World.first()
  layout = Layout.first()
  for _ in 0..clock_seconds(tab) { world.tick(layout) }
  world
}

import shading { Vec2, vec2 }
import test_tabs { BrowserTab, TestColor, css, open_blank_tab, open_tab, wait }
import ./air/flight { Flight }
import ./air/layout { Layout }
import ./air/world { World }
import ./rules/wake { Weight }

with test_tabs

// The window is 700 pixels high, so a mile is seven pixels, and the airport is at (600, 350).
fn open_world() -> BrowserTab {
  tab = open_blank_tab()
  tab.add_gpu()
  tab.resize(1200, 700)
  tab.visit("/")
  wait(40ms)
  tab
}

fn color_on_map(tab: BrowserTab, at: Vec2) -> TestColor {
  tab.color_at(css("#map"), F64(600 + at.x * 7), F64(350 + at.y * 7))
}

// The world is the same on every visit, so this says what the first screen should show.
fn opening_world() -> World {
  var world = World.first()
  layout = Layout.first()
  for _ in 0..state.head_start_seconds { world.tick(layout) }
  world
}

fn place_of(flight: Flight) -> Vec2 { flight.leg.pose_at(F64(state.head_start_seconds)).at }

// An aircraft that's in plain view, and whose landing light doesn't yet outshine it.
fn distant(world: World, weight: Weight) -> Flight {
  flights = world.tower.flights.values().filter(flight => 32 < place_of(flight).length() < 45)
  flights.first_where(flight => flight.weight == weight) else panic("none is in view")
}

test "a browser with no GPU is told what it needs" {
  expect open_tab("/").is_visible("This page needs a browser that has WebGPU.")
}

test "the first screen shows the land, the sea and the runway in use" {
  set_time_limit(3m)
  tab = open_world()
  (sea, fields) = (color_on_map(tab, vec2(-80, 40)), color_on_map(tab, vec2(60, -45)))
  expect sea.b > sea.r > sea.g and sea.b > 45
  expect 10 < fields.b < 40

  // The runway is green where aircraft touch down, and red at its far end.
  (threshold, far_end) = (color_on_map(tab, vec2(3.5, 0.56)), color_on_map(tab, vec2(-3.5, 0.56)))
  expect threshold.g > threshold.r + 20 and far_end.r > far_end.g + 20
}

test "aircraft are drawn where they fly, in the color of their weight" {
  set_time_limit(3m)
  (tab, world) = (open_world(), opening_world())
  heavy = color_on_map(tab, place_of(distant(world, :heavy)))
  light = color_on_map(tab, place_of(distant(world, :light)))
  expect heavy.r > 200 and heavy.r > heavy.b + 60
  expect light.b > 200 and light.b > light.r + 40
}

test "laps leave rose ovals, and routes leave blue ribbons" {
  set_time_limit(3m)
  (tab, layout) = (open_world(), Layout.first())
  oval = color_on_map(tab, layout.holds[0].oval(0).pose_at(5).at)
  route = color_on_map(tab, layout.routes[0].end().ahead(3).at)
  expect oval.r > 130 and oval.r > oval.g + 50
  expect route.b > 130 and route.b > route.g + 50
}

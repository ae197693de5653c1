// Pointing at the map, and looking at it. Places are in miles, in the window of `open_world`.
import shading { Vec2, vec2 }
import test_tabs { BoundingBox, BrowserTab, TestColor, css, wait }
import ../air/evenings { landing_of, ticket_of }
import ../air/flight { Flight }
import ../air/path { Path }
import ../air/world { World }

// ## Where things are

// The square in the middle of a window of this size that the opening runways cover.
pub fn airport_in(width: Int, height: Int) -> BoundingBox {
  runway = F64(min(width, height)) * 0.07
  BoundingBox {
    x: (F64(width) - runway) / 2,
    y: (F64(height) - runway) / 2,
    width: runway,
    height: runway,
  }
}

pub fn place_of(flight: Flight, world: World) -> Vec2 {
  flight.leg.pose_at(F64(world.now()) + 0.5).at
}

pub fn place_of_callsign(callsign: Str, world: World) -> Vec2 {
  place_of(world.tower.flights[ticket_of(callsign, world)], world)
}

pub fn way_of(callsign: Str, world: World) -> List<Path> {
  ticket = ticket_of(callsign, world)
  world.tower.flights[ticket].way_ahead(landing_of(ticket, world))
}

// ## The pointer

pub fn point_on_map(tab: BrowserTab, at: Vec2) {
  tab.point_at(css("#map"), F64(650 + at.x * 7), F64(350 + at.y * 7))
}

// Presses at the first point and moves through the rest, but doesn't let go.
pub fn start_stroke(tab: BrowserTab, points: [Vec2]) {
  point_on_map(tab, points[0])
  tab.pointer_down()
  for point in points[1..] { point_on_map(tab, point) }
}

pub fn stroke(tab: BrowserTab, tool: Str, points: [Vec2]) {
  tab.click(tool)
  start_stroke(tab, points)
  tab.pointer_up()
}

// A stroke through pixels of the window. One pixel alone is a click.
pub fn drag_pixels(tab: BrowserTab, tool: Str, pixels: [(F32, F32)]) {
  stroke(tab, tool, pixels.map(((x, y)) => vec2(x - 650, y - 350) / 7))
}

// ## The picture

pub fn take_picture(tab: BrowserTab) {
  tab.set_gpu_drawing(true)
  wait(100ms)
  tab.set_gpu_drawing(false)
}

pub fn color_on_map(tab: BrowserTab, at: Vec2) -> TestColor {
  tab.color_at(css("#map"), F64(650 + at.x * 7), F64(350 + at.y * 7))
}

pub fn is_green(tab: BrowserTab, at: Vec2) -> Bool {
  color = color_on_map(tab, at)
  color.g > 200 and color.g > color.r + 40 and color.g > color.b + 40
}

// Another aircraft may hide a point or two.
pub fn is_drawn(tab: BrowserTab, path: Path) -> Bool {
  points = path.resampled(path.length() / 10)
  points.count(at => is_green(tab, at)) >= 8
}

// Which part of the map the window shows. The map is measured in miles from the airport, with x to
// the east and y to the south.
import shading { Camera2d, Vec2, saturate, vec2 }

// The window's shorter side spans this many miles, until the viewer zooms.
const usual_span: F32 = 100
const least_zoom: F32 = 0.6
const most_zoom: F32 = 5
const farthest_pan: F32 = 90

// `window` is the window's size in CSS pixels.
pub data Lens { window: Vec2 = vec2(1280, 800), center: Vec2 = Vec2.zero(), zoom: F32 = 1 }

// The miles that one CSS pixel covers.
pub fn Lens.pixel(self) -> F32 { usual_span / (max(min(@window.x, @window.y), 1) * @zoom) }

pub fn Lens.to_map(self, in_window: Vec2) -> Vec2 { @center + (in_window - @window / 2) * @pixel() }

// Zooms by `scale`, and moves the map so that what was at `from` in the window is at `to`.
pub fn Lens.follow(edit self, from: Vec2, to: Vec2, scale: F32) {
  held = @to_map(from)
  @zoom = (@zoom * scale).clamp(least_zoom, most_zoom)
  @center = (@center + held - @to_map(to)).map(miles => miles.clamp(-farthest_pan, farthest_pan))
}

pub fn Lens.camera(self) -> Camera2d {
  Camera2d { top_left: @to_map(Vec2.zero()), size: @window * @pixel() }
}

// How much of a line covers a pixel that's this far from its middle. A line that would be thinner
// than a pixel gets fainter instead, so that it doesn't flicker.
pub fn Lens.line(self, distance: F32, half_width: F32) -> F32 {
  drawn = max(half_width, @pixel() * 0.5)
  saturate((drawn - distance.abs()) / @pixel() + 0.5) * half_width / drawn
}

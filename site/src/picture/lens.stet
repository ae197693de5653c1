// Which part of the map the window shows. The map is measured in miles from the airport, with x to
// the east and y to the south.
import shading { Camera2d, Vec2, saturate, vec2 }

// The window's shorter side spans this many miles, until the viewer zooms.
const usual_span: F32 = 100

// `window` is the window's size in CSS pixels.
pub data Lens { window: Vec2 = vec2(1280, 800), center: Vec2 = Vec2.zero(), zoom: F32 = 1 }

// The miles that one CSS pixel covers.
pub fn Lens.pixel(self) -> F32 { usual_span / (max(min(@window.x, @window.y), 1) * @zoom) }

pub fn Lens.to_map(self, in_window: Vec2) -> Vec2 { @center + (in_window - @window / 2) * @pixel() }

pub fn Lens.camera(self) -> Camera2d {
  Camera2d { top_left: @to_map(Vec2.zero()), size: @window * @pixel() }
}

// How much of a line covers a pixel that's this far from its middle. A line that would be thinner
// than a pixel gets fainter instead, so that it doesn't flicker.
pub fn Lens.line(self, distance: F32, half_width: F32) -> F32 {
  drawn = max(half_width, @pixel() * 0.5)
  saturate((drawn - distance.abs()) / @pixel() + 0.5) * half_width / drawn
}

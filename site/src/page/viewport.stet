// Which part of the map is in the window, and where on it the viewer is pointing.
import shading { Vec2, vec2 }
import extra/gestures
import ../picture/lens { Lens }

pub var lens = Lens {}

// The place on the map that a pointer or the keyboard's pen is over, if either is.
pub var pointed_at: Vec2? = none

pub fn resize(window: Vec2) { @lens.window = window }

pub fn look_around(motion: gestures.Motion) {
  (at, moved) = (vec2(F32(motion.x), F32(motion.y)), vec2(F32(motion.dx), F32(motion.dy)))
  @lens.follow(at - moved, at, F32(motion.scale))
}

// Returns the place on the map that's now pointed at.
pub fn point_at(in_window: Vec2) -> Vec2 {
  at = @lens.to_map(in_window)
  @pointed_at = at
  at
}

pub fn point_away() { @pointed_at = none }

// Aircraft can't turn on the spot. To get from one pose to another they turn, fly straight, and
// turn again, which is known as a Dubins path.
import math { tau }
import shading { Vec2, modulo, sqrt }
import ./path { Pose, heading_of }

pub const turn_radius: F32 = 3.2

// Curves are drawn as straight steps that each turn by no more than this many radians.
const finest_turn: F32 = 0.14

// The turns are in radians, and are positive to the right.
pub type Link { from: Pose, first_turn: F32, straight: F32, last_turn: F32 }

// The shortest way from one pose to another.
pub fn Link.new(from: Pose, to: Pose) -> Link {
  sides: [(F32, F32); 4] = [(1, 1), (-1, -1), (1, -1), (-1, 1)]
  links = sides.filter_map(((first, last)) => link_by_sides(from, to, first, last))
  links.min_by(link => link.length()) else panic("two turns to the same side always link up")
}

// A side is 1 for the right and -1 for the left. Opposite turns need room between their circles.
fn link_by_sides(from: Pose, to: Pose, first_side: F32, last_side: F32) -> Link? {
  between = center_of_turn(to, last_side) - center_of_turn(from, first_side)
  sideways = (last_side - first_side) * turn_radius
  if between.length_squared() < sideways * sideways { return none }
  straight = sqrt(between.length_squared() - sideways * sideways)
  heading = heading_of(between) - sideways.atan2(straight)
  Link {
    from,
    first_turn: turn_between(from.heading, heading, first_side),
    straight,
    last_turn: turn_between(heading, to.heading, last_side),
  }
}

fn center_of_turn(pose: Pose, side: F32) -> Vec2 {
  pose.at + pose.forward().perpendicular() * (side * turn_radius)
}

// The slack keeps a rounding error from making a whole circle out of no turn at all.
fn turn_between(from: F32, to: F32, side: F32) -> F32 {
  slack: F32 = 0.001
  (modulo((to - from) * side + slack, tau) - slack) * side
}

pub fn Link.length(self) -> F32 {
  (@first_turn.abs() + @last_turn.abs()) * turn_radius + @straight
}

pub fn Link.points(self) -> List<Vec2> {
  rolled_out = after_turn(@from, @first_turn).ahead(@straight)
  points_of_turn(@from, @first_turn) + points_of_turn(rolled_out, @last_turn)
}

fn after_turn(pose: Pose, turn: F32) -> Pose {
  heading = pose.heading + turn
  center = center_of_turn(pose, turn.sign())
  Pose { at: center_of_turn(Pose { at: center, heading }, -turn.sign()), heading }
}

fn points_of_turn(pose: Pose, turn: F32) -> List<Vec2> {
  steps = (turn.abs() / finest_turn).ceil().to_int_clamped(1, 100)
  List.filled_by(steps + 1, k => after_turn(pose, turn * F32(k) / F32(steps)).at)
}

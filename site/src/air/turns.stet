// Aircraft can't turn on the spot. To get from one pose to another they turn, cross over, and turn
// again. The crossing is straight, as in a Dubins path, or else bowed into a wide arc.
import math { tau }
import shading { Vec2, cos, direction, modulo, sin, sqrt }
import ./path { Pose, heading_of }

pub const turn_radius: F32 = 3.2

// Curves are made of straight steps that each turn by no more than this many radians.
const finest_turn: F32 = 0.06

// A stretch of flight that turns evenly, by `turn` radians to the right.
data Arc { miles: F32, turn: F32 }

pub type Link { from: Pose, arcs: [Arc; 3] }

// The shortest way from one pose to another whose crossing turns by `bow`.
pub fn Link.new(from: Pose, to: Pose, bow: F32 = 0) -> Link {
  sides: [(F32, F32); 4] = [(1, 1), (-1, -1), (1, -1), (-1, 1)]
  links = sides.filter_map(((first, last)) => link_by_sides(from, to, bow, first, last))
  links.min_by(link => link.length()) else panic("two turns to the side of the bow always link up")
}

// A side is 1 for the right and -1 for the left. The crossing touches the circles of both turns,
// and there's none if those are too close together.
fn link_by_sides(from: Pose, to: Pose, bow: F32, first_side: F32, last_side: F32) -> Link? {
  between = center_of_turn(to, last_side) - center_of_turn(from, first_side)
  sideways = (last_side - first_side) * turn_radius * cos(bow / 2)
  if between.length_squared() < sideways * sideways { return none }
  chord = sqrt(between.length_squared() - sideways * sideways)
  miles = chord / chord_share(bow) + (first_side + last_side) * turn_radius * bow / 2
  if miles < bow.abs() * turn_radius { return none }

  midway = heading_of(between) - sideways.atan2(chord)
  first = tight_turn(from.heading, midway - bow / 2, first_side)
  last = tight_turn(midway + bow / 2, to.heading, last_side)
  Link { from, arcs: [first, Arc { miles, turn: bow }, last] }
}

fn center_of_turn(pose: Pose, side: F32) -> Vec2 {
  pose.at + pose.forward().perpendicular() * (side * turn_radius)
}

// The straight distance between the ends of an arc, as a share of its length.
fn chord_share(turn: F32) -> F32 {
  if turn == 0 { 1 } else { sin(turn / 2) / (turn / 2) }
}

// The slack keeps a rounding error from making a whole circle out of no turn at all.
fn tight_turn(from: F32, to: F32, side: F32) -> Arc {
  slack: F32 = 0.001
  angle = modulo((to - from) * side + slack, tau) - slack
  Arc { miles: angle * turn_radius, turn: angle * side }
}

pub fn Link.length(self) -> F32 { @arcs[0].miles + @arcs[1].miles + @arcs[2].miles }

pub fn Link.points(self) -> List<Vec2> {
  var pose = @from, points: List<Vec2> = [@from.at]
  for arc in @arcs {
    steps = (arc.turn.abs() / finest_turn).ceil().to_int_clamped(1, 200)
    (miles, turn) = (arc.miles / F32(steps), arc.turn / F32(steps))
    for _ in 0..steps {
      step = direction(pose.heading + turn / 2) * (miles * chord_share(turn))
      pose = Pose { at: pose.at + step, heading: pose.heading + turn }
      points.push(pose.at)
    }
  }

  points
}

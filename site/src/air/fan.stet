// The way from a loop's fix to the gate. To use up time, an aircraft flies along an arc around the
// gate before it turns in. The longer the wait, the later the turn, so the paths spread into a fan.
import shading { Vec2, clamp }
import ./hold { Hold, cruise_speed }
import ./path { Path, Pose }
import ./runway { Approach, final_speed }
import ./turns { Link, turn_radius }

// Aircraft slow down evenly all the way to the gate.
const mean_speed: F32 = (cruise_speed + final_speed) / 2

const step_miles: F32 = 0.3
const most_steps = 250

// The time that the shortest way takes.
pub fn direct_seconds(hold: Hold, approach: Approach) -> Int {
  (Link(hold.exit(), approach.gate()).length() / mean_speed).ceil().to_int_clamped(1)
}

// The path that comes nearest to taking this long. The aircraft's speed makes up the difference.
pub fn path_taking(seconds: Int, hold: Hold, approach: Approach) -> Path {
  (gate, wanted_miles) = (approach.gate(), F32(seconds) * mean_speed)
  arc = arc_around(gate, hold.exit())
  var turn_in = 0, least_miss = F32.infinity()
  for k, pose in arc {
    miss = (F32(k) * step_miles + Link(pose, gate).length() - wanted_miles).abs()
    if miss < least_miss { (turn_in, least_miss) = (k, miss) }
  }

  Path(arc[..turn_in].map(pose => pose.at) + Link(arc[turn_in], gate).points())
}

// The poses of an aircraft that turns from `start` to circle the gate.
fn arc_around(gate: Pose, start: Pose) -> List<Pose> {
  side = side_to_circle(gate, start.at)
  var pose = start, arc = List<Pose>()
  for _ in 0..most_steps {
    arc.push(pose)
    wanted = (pose.at - gate.at).perpendicular() * side
    error = pose.forward().cross(wanted).atan2(pose.forward().dot(wanted))
    turn = clamp(error, -step_miles / turn_radius, step_miles / turn_radius)
    pose = Pose { at: pose.ahead(step_miles).at, heading: pose.heading + turn }
  }

  arc
}

// Aircraft circle away from the airport, toward the side of the gate from which they can fly
// straight in.
fn side_to_circle(gate: Pose, from: Vec2) -> F32 {
  if gate.forward().cross(from - gate.at) >= 0 { 1 } else { -1 }
}

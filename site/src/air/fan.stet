// The way from a loop's fix to the gate is an arc around the airport. The longer an aircraft has to
// wait, the wider its arc, so the paths spread into a fan.
import shading { mix }
import ./hold { Hold, cruise_speed }
import ./path { Path }
import ./runway { Approach, final_speed }
import ./turns { Link }

// Aircraft slow down evenly all the way to the gate.
const mean_speed: F32 = (cruise_speed + final_speed) / 2

// In radians. The widest arc is most of a circle.
const widest_bow: F32 = 5.6
const bows_to_try = 240

// An aircraft only goes round the other way if that comes this many miles nearer to what it needs.
const wrong_way_miles: F32 = 1

// The time that the tightest arc takes.
pub fn direct_seconds(hold: Hold, approach: Approach) -> Int {
  link = Link(hold.exit(), approach.gate(), bow: tightest_bow(hold, approach))
  (link.length() / mean_speed).ceil().to_int_clamped(1)
}

// The path that comes nearest to taking this long. The aircraft's speed makes up the difference.
pub fn path_taking(seconds: Int, hold: Hold, approach: Approach) -> Path {
  tightest = tightest_bow(hold, approach)
  widest = widest_bow.copysign(tightest)
  bows = List.filled_by(bows_to_try, k => mix(tightest, widest, F32(k) / F32(bows_to_try)))
  choices = bows.flat_map(bow => [
    (Link(hold.exit(), approach.gate(), bow: bow), F32(0)),
    (Link(hold.exit(), approach.gate(), bow: -bow), wrong_way_miles),
  ])

  wanted_miles = F32(seconds) * mean_speed
  best = choices.min_by(((link, penalty)) => (link.length() - wanted_miles).abs() + penalty)
  Path((best else panic("there are bows to try")).0.points())
}

// Even an aircraft with no time to spare goes around the airport, and not over it.
fn tightest_bow(hold: Hold, approach: Approach) -> F32 {
  airport = approach.runway.center()
  (to_fix, to_gate) = (hold.fix - airport, approach.gate().at - airport)
  to_fix.cross(to_gate).atan2(to_fix.dot(to_gate)) * 0.28
}

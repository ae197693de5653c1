// The way from a loop's fix to the gate is an arc around the airport. The longer an aircraft has to
// wait, the wider its arc, so the paths spread into a fan.
import shading { mix }
import ./hold { Hold, cruise_speed }
import ./path { Path, Pose }
import ./runway { Approach, final_speed }
import ./turns { Link }

// Aircraft slow down evenly all the way to the gate.
const mean_speed: F32 = (cruise_speed + final_speed) / 2

// A very short path can't be stretched a little, since the next longer one has a whole circle in
// it. So every aircraft is allowed time for at least this much.
const least_miles: F32 = 25

// In radians. The widest arc is most of a circle.
const widest_bow: F32 = 5.6
const bows_to_try = 240

// These are in miles.
const run_outs: [F32; _] = [0, 3, 6, 9, 12]
const near_enough_miles: F32 = 1

// The time that the tightest arc takes.
pub fn direct_seconds(hold: Hold, approach: Approach) -> Int {
  claim result >= 1

  link = Link(hold.exit(), approach.gate(), bow: tightest_bow(hold, approach))
  (max(link.length(), least_miles) / mean_speed).ceil().to_int_clamped(1)
}

// The path that comes nearest to taking this long. The aircraft's speed makes up the difference.
// No arc is long enough from a fix that's right by the gate, so there it flies straight on first.
pub fn path_taking(seconds: Int, hold: Hold, approach: Approach) -> Path {
  (miles, tightest) = (F32(seconds) * mean_speed, tightest_bow(hold, approach))
  var paths = List<Path>()
  for run_out in run_outs {
    link = link_nearest(miles - run_out, hold.exit().ahead(run_out), approach.gate(), tightest)
    paths.push(Path([hold.fix] + link.points()))
    if (run_out + link.length() - miles).abs() < near_enough_miles { break }
  }

  paths.min_by(path => (path.length() - miles).abs()) else panic("there's a path for each run-out")
}

fn link_nearest(miles: F32, from: Pose, to: Pose, tightest: F32) -> Link {
  var best = Link(from, to, bow: tightest), least_miss = F32.infinity()
  for k in 0..bows_to_try {
    bow = mix(tightest, widest_bow.copysign(tightest), F32(k) / F32(bows_to_try))

    // An aircraft only goes round the other way if that's clearly better.
    for (way, penalty) in [(bow, F32(0)), (-bow, near_enough_miles)] {
      link = Link(from, to, bow: way)
      miss = (link.length() - miles).abs() + penalty
      if miss < least_miss { (best, least_miss) = (link, miss) }
    }
  }

  best
}

// Even an aircraft with no time to spare goes around the airport, and not over it.
fn tightest_bow(hold: Hold, approach: Approach) -> F32 {
  airport = approach.runway.center()
  (to_fix, to_gate) = (hold.fix - airport, approach.gate().at - airport)
  to_fix.cross(to_gate).atan2(to_fix.dot(to_gate)) * 0.28
}

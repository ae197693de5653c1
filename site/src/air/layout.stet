// The airspace as it has been drawn: arrival routes lead to holding loops, and those feed a runway.
import math { tau }
import random
import shading { Vec2, direction }
import ./hold { Hold }
import ./path { Path, Pose }
import ./runway { Runway }
import ./turns { Link }

// A route shares its traffic among the loops that are within this many miles of its end.
pub const route_reach: F32 = 20

// A route and a loop that are made for each other leave this many miles from the route's end to the
// loop's entry, in which each aircraft turns toward its own level.
pub const joining_miles: F32 = 6

// In miles. A route, or a loop's outline, is drawn and pressed as a row of dots of this size.
pub const dot_radius: F32 = 0.11

pub data Layout { routes: List<Path> = [], holds: List<Hold> = [], runways: List<Runway> }
  where runways.size > 0

// Loops stand around the airport like petals, and a route spirals in to each one. There's a runway
// for each heading in `runways`.
pub fn Layout.flower(petals: Size, turned: F32, twist: F32, runways: [F32]) -> Layout {
  holds = List.filled_by(petals, k => {
    outward = turned + F32(k) / F32(petals) * tau
    Hold { fix: direction(outward) * 27, outward, length: 19 }
  })

  Layout {
    routes: holds.map(hold => route_to(hold, twist)),
    holds,
    runways: runways.map(heading => runway_along(heading)),
  }
}

// The airspace that the page opens with.
pub fn Layout.first() -> Layout { Layout.flower(6, 0, 1.9, [tau / 12, tau / 4, tau * 5 / 12]) }

pub fn Layout.random_flower(seed: Int) -> Layout {
  var rng = random.new(seed)
  (petals, runways) = (3 + rng.below(6), 2 + rng.below(3))
  turned = F32(rng.below(360)).to_radians()
  twist = F32(rng.below(50) - 20) / 10
  headings = List.filled_by(runways, k => turned + (F32(k) + 0.5) / F32(runways) * tau / 2)
  Layout.flower(petals, turned, twist, headings)
}

pub fn Layout.blank(runway: Runway) -> Layout { Layout { runways: [runway] } }

fn runway_along(heading: F32) -> Runway {
  Runway { from: direction(heading) * -3.5, to: direction(heading) * 3.5 }
}

// A route that curves in from far away, and ends lined up with the loop's inbound leg.
pub fn route_to(hold: Hold, twist: F32) -> Path {
  end = hold.charted_entry().ahead(-joining_miles)
  var pose = end, points: List<Vec2> = [end.at]
  for k in 0..40 {
    pose = Pose { at: pose.ahead(-1.2).at, heading: end.heading + twist * F32(k) / 40 }
    points.push(pose.at)
  }

  Path(points.reversed())
}

// The middle of all the runways.
pub fn Layout.airport(self) -> Vec2 {
  var sum = Vec2.zero()
  for runway in @runways { sum += runway.center() }
  sum / F32(@runways.size)
}

// Whether a loop keeps clear of every one that's there, so that it has its own levels.
pub fn Layout.has_room_for(self, hold: Hold) -> Bool {
  not @holds.any(other => other.footprint().overlaps(hold.footprint()))
}

// The loops within reach of a route's end, or else just the nearest.
pub fn Layout.holds_fed_by(self, route: Path) -> List<Hold> {
  end = route.end().at
  nearest_first = @holds.sorted_by(hold => (hold.center() - end).length())
  in_reach = nearest_first.count(hold => (hold.center() - end).length() <= route_reach)
  nearest_first[..min(max(in_reach, 1), nearest_first.size)]
}

// The turns that lead from the end of a route to the inbound leg of a loop.
pub fn link_to_hold(route: Path, hold: Hold, level: Int) -> List<Vec2> {
  Link(route.end(), hold.way_in(level).start()).points()
}

// Turns a stroke of the pen into a route, a loop or a runway. A route gets a loop if it has none in
// reach, and a loop gets a route, so whatever is drawn soon has traffic.
import math { pi }
import shading { Vec2, clamp }
import ./hold { Hold }
import ./layout { Layout, joining_miles, route_reach, route_to }
import ./path { Path, heading_of }
import ./runway { Runway }

const most_routes = 12
const most_holds = 10
const most_runways = 6

// These are in miles. A stroke that spans less than `least_stroke` is taken for a slip of the hand.
const least_stroke: F32 = 3
const longest_route: F32 = 150
const usual_hold: F32 = 17

pub table Refusal  | message: Str {
  too_short        | "Press and drag to draw."
  too_many_routes  | "There's no room for another route. Erase one first."
  too_many_holds   | "There's no room for another loop. Erase one first."
  too_many_runways | "There's no room for another runway. Erase one first."
  holds_overlap    | "That's too close to another loop."
  last_runway      | "The airport needs a runway. Draw another before you erase this one."
}

pub fn add_route(edit layout: Layout, stroke: [Vec2]) {
  _ = ends_of(stroke)
  if layout.routes.size >= most_routes { fail Refusal.too_many_routes }
  route = smoothed(inward(stroke, layout.airport()))
  if layout.holds.any(hold => (hold.center() - route.end().at).length() <= route_reach) {
    layout.routes.push(route)
    return
  }

  // The new loop takes the place of the stroke's last stretch, and so ends where the pen did.
  shortened = route.part(0, max(route.length() - usual_hold, route.length() / 2))
  hold = hold_ahead_of(shortened)
  has_room = layout.holds.size < most_holds and layout.has_room_for(hold)
  layout.routes.push(if has_room { shortened } else { route })
  if has_room { layout.holds.push(hold) }
}

// The stroke can be a line along the loop, or an oval around it.
pub fn add_hold(edit layout: Layout, stroke: [Vec2]) {
  ends = ends_of(stroke)
  if layout.holds.size >= most_holds { fail Refusal.too_many_holds }
  [fix, tip] =
    inward([ends.0, ends.1], layout.airport()).reversed() else panic("there are two ends")
  length = clamp((tip - fix).length() * 0.9, 10, 26)
  hold = Hold { fix, outward: heading_of(tip - fix), length }
  if not layout.has_room_for(hold) { fail Refusal.holds_overlap }

  layout.holds.push(hold)
  is_fed = layout.routes.any(route => layout.holds_fed_by(route).has(hold))
  if not is_fed and layout.routes.size < most_routes { layout.routes.push(route_to(hold, 1.5)) }
}

// The runway's `from` is the end where the stroke began.
pub fn add_runway(edit layout: Layout, stroke: [Vec2]) {
  (start, end) = ends_of(stroke)
  if layout.runways.size >= most_runways { fail Refusal.too_many_runways }
  center = start.mix(end, 0.5)
  half = (end - start).normalize_or_zero() * (clamp((end - start).length(), 6, 12) / 2)
  layout.runways.push(Runway { from: center - half, to: center + half })
}

// The two points of a stroke that are the farthest apart, with the earlier one first.
fn ends_of(stroke: [Vec2]) -> (Vec2, Vec2) {
  var ends: (Vec2, Vec2)? = none, widest = least_stroke
  for k, end in stroke {
    for start in stroke[..k] {
      if (end - start).length() > widest { (ends, widest) = ((start, end), (end - start).length()) }
    }
  }

  ends else fail Refusal.too_short
}

// The stroke, turned round if need be, so that it ends nearer to the airport than it starts.
fn inward(stroke: [Vec2], airport: Vec2) -> List<Vec2> {
  is_inward = (stroke[stroke.size - 1] - airport).length() <= (stroke[0] - airport).length()
  if is_inward { stroke } else { stroke.reversed() }
}

// Rounds off a stroke's corners and tremors, and keeps no more than a route's length of it.
pub fn smoothed(stroke: [Vec2]) -> Path {
  drawn = Path(stroke)
  var points = drawn.part(max(drawn.length() - longest_route, 0), drawn.length()).resampled(0.6)
  for _ in 0..20 {
    for k in 1..points.size - 1 {
      points[k] = points[k].mix((points[k - 1] + points[k + 1]) / 2, 0.6)
    }
  }

  Path(points)
}

// A loop whose inbound leg carries straight on from the end of a route.
fn hold_ahead_of(route: Path) -> Hold {
  end = route.end()
  at_origin = Hold { fix: Vec2.zero(), outward: end.heading + pi, length: usual_hold }
  Hold { ..at_origin, fix: end.ahead(joining_miles).at - at_origin.charted_entry().at }
}

// Picking out one part of the airspace, to drag it or erase it.
import shading { Vec2, exp }
import ./hold { Hold }
import ./layout { Layout }
import ./path { Path, heading_of }
import ./runway { Runway }
import ./sketch { Refusal, smoothed }

// A route bends along about this many miles to each side of where it's pulled.
const bend_miles: F32 = 16

// A runway or a route that passes within this many miles is picked before a loop that's around it.
const line_miles: F32 = 1.5

// Each case holds a position in one of a layout's lists.
pub type Part = route(Size) | hold(Size) | runway(Size)

pub fn outline(layout: Layout, part: Part) -> Path {
  match part {
    :route(k) => layout.routes[k]
    :hold(k) => layout.holds[k].oval(7)
    :runway(k) => layout.runways[k].path()
  }
}

// The nearest part that's within `reach` of a place.
pub fn part_near(layout: Layout, at: Vec2, reach: F32) -> Part? {
  var distances = List<(Part, F32)>()
  for k, runway in layout.runways { distances.push((:runway(k), runway.distance_to(at))) }
  for k, hold in layout.holds {
    distances.push((:hold(k), max(hold.distance_to(at), min(reach, line_miles))))
  }

  for k, route in layout.routes { distances.push((:route(k), route.distance_to(at))) }
  (part, distance) = try distances.min_by(((_, miles)) => miles)
  if distance <= reach { part } else { none }
}

pub fn erase(edit layout: Layout, part: Part) {
  match part {
    :route(k) => _ = layout.routes.remove(k)
    :hold(k) => _ = layout.holds.remove(k)
    :runway(k) => {
      if layout.runways.size == 1 { fail Refusal.last_runway }
      _ = layout.runways.remove(k)
    }
  }
}

// Returns the layout with a part pulled from one place to another, or none if it doesn't fit there.
pub fn dragged(take layout: Layout, part: Part, from: Vec2, to: Vec2) -> Layout? {
  match part {
    :route(k) => layout.routes[k] = bent(layout.routes[k], from, to)
    :hold(k) => {
      hold = swung(layout.holds.remove(k), to - from, layout.airport())
      if not layout.has_room_for(hold) { return none }
      layout.holds.insert(k, hold)
    }
    :runway(k) => {
      runway = layout.runways[k]
      layout.runways[k] = Runway { from: runway.from + (to - from), to: runway.to + (to - from) }
    }
  }

  layout
}

fn bent(route: Path, from: Vec2, to: Vec2) -> Path {
  smoothed(route.points.map(point => {
    point + (to - from) * exp(-(point - from).length_squared() / (bend_miles * bend_miles))
  }))
}

// A loop turns as it's moved around the airport, so a petal stays a petal.
fn swung(hold: Hold, offset: Vec2, airport: Vec2) -> Hold {
  center = hold.center() + offset
  turn = heading_of(center - airport) - heading_of(hold.center() - airport)
  turned = Hold { ..hold, outward: hold.outward + turn }
  Hold { ..turned, fix: turned.fix + center - turned.center() }
}

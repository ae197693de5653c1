// Picking out one part of the airspace, to drag it or erase it.
import shading { Vec2, exp }
import ./hold { Hold }
import ./layout { Layout, dot_radius }
import ./path { Path, heading_of }
import ./runway { Runway, runway_half_width }
import ./sketch { Refusal, smoothed }

// A route bends along about this many miles to each side of where it's pulled.
const bend_miles: F32 = 16

// Beacons and a runway's lights stand out this many miles beyond the dots and the asphalt, which
// is many pixels when the map is zoomed in.
const least_reach: F32 = 0.35

// A route or a runway has a head start over a loop of a quarter of the reach, up to this many
// miles. Any more would let a loop's own route hide its outline.
const most_head_start: F32 = 1.5

// A runway settles on a place where it's expected from this many miles away.
const settling_miles: F32 = 0.5

// Each case holds a position in one of a layout's lists.
pub type Part = route(Size) | hold(Size) | runway(Size)

pub fn outline(layout: Layout, part: Part) -> Path {
  match part {
    :route(k) => layout.routes[k]
    :hold(k) => layout.holds[k].outline()
    :runway(k) => layout.runways[k].path()
  }
}

// The part whose edge is nearest to a place, if any is within `reach`, or else the loop that's
// around it. Of several that it's right on, this is the one whose middle is nearest.
pub fn part_near(layout: Layout, at: Vec2, reach: F32) -> Part? {
  var in_reach = List<(Part, (F32, F32))>()
  for part in parts_of(layout) {
    to_middle = outline(layout, part).distance_to(at)
    to_edge = max(to_middle - (if part is :runway(_) { runway_half_width } else { dot_radius }), 0)
    handicap = if part is :hold(_) { min(reach / 4, most_head_start) } else { 0 }
    if to_edge <= max(reach, least_reach) { in_reach.push((part, (to_edge + handicap, to_middle))) }
  }

  if in_reach.min_by(((_, miles)) => miles) is some((part, _)) { return part }
  :hold(try layout.holds.find_where(hold => hold.surrounds(at)))
}

fn parts_of(layout: Layout) -> List<Part> {
  List.filled_by(layout.runways.size, k => Part.runway(k))
    + List.filled_by(layout.holds.size, k => Part.hold(k))
    + List.filled_by(layout.routes.size, k => Part.route(k))
}

pub fn erase(edit layout: Layout, part: Part) {
  match part {
    :route(k) => _ = layout.routes.remove(k)
    :hold(k) => _ = layout.holds.remove(k)
    :runway(k) => {
      if layout.runways.size == 1 { fail Refusal.last_runway }
      _ = layout.runways.remove(k)
    }
  }
}

// Returns the layout with a part pulled from one place to another, or none if it doesn't fit there.
pub fn dragged(take layout: Layout, part: Part, from: Vec2, to: Vec2) -> Layout? {
  match part {
    :route(k) => layout.routes[k] = bent(layout.routes[k], from, to)
    :hold(k) => {
      hold = swung(layout.holds.remove(k), to - from, layout.airport())
      if not layout.has_room_for(hold) { return none }
      layout.holds.insert(k, hold)
    }
    :runway(k) => {
      runway = layout.runways[k]
      layout.runways[k] = Runway { from: runway.from + (to - from), to: runway.to + (to - from) }
    }
  }

  layout
}

// Returns the layout once a part has been let go. A runway settles on the nearest place in reach
// where aircraft are cleared to land on it, since anywhere else, however near, costs a changeover.
pub fn settled(take layout: Layout, part: Part, cleared_for: [Runway]) -> Layout {
  :runway(k) = part else return layout
  runway = layout.runways[k]
  others = layout.runways.filter(other => other != runway)
  own_places = cleared_for.filter(place => place.is_shaped_like(runway) and not others.has(place))
  nearest = own_places.min_by(place => miles_apart(place, runway)) else return layout
  if miles_apart(nearest, runway) <= settling_miles { layout.runways[k] = nearest }
  layout
}

fn miles_apart(a: Runway, b: Runway) -> F32 { (a.center() - b.center()).length() }

fn bent(route: Path, from: Vec2, to: Vec2) -> Path {
  smoothed(route.points.map(point => {
    point + (to - from) * exp(-(point - from).length_squared() / (bend_miles * bend_miles))
  }))
}

// A loop turns as it's moved around the airport, so a petal stays a petal.
fn swung(hold: Hold, offset: Vec2, airport: Vec2) -> Hold {
  center = hold.center() + offset
  turn = heading_of(center - airport) - heading_of(hold.center() - airport)
  turned = Hold { ..hold, outward: hold.outward + turn }
  Hold { ..turned, fix: turned.fix + center - turned.center() }
}

import shading { vec2 }
import ../rules/stacks { Level }
import ./flight { Leg }
import ./watch { come_close }

// Each loop is given by its position in the layout.
fn fed_from(layout: Layout, x: F32) -> List<Size> {
  layout.holds_fed_by(Path([vec2(x, 50), vec2(x, 0)])).filter_map(hold => layout.holds.find(hold))
}

test "each route of the first airspace feeds its own loop" {
  layout = Layout.first()
  for k, route in layout.routes { expect layout.holds_fed_by(route) == [layout.holds[k]] }
}

test "a route feeds every loop in reach, or else the nearest, if there is one" {
  var layout = Layout.first()
  layout.holds = List.filled_by(2, k => Hold { fix: vec2(F32(k) * 30, 0), outward: 0, length: 10 })
  expect fed_from(layout, 21) == [1, 0]
  expect fed_from(layout, 10) == [0]
  expect fed_from(layout, 90) == [1]
  layout.holds = []
  expect fed_from(layout, 21) == []
}

// These are a loop's heading and its length, which covers all that can be drawn.
type Shape = (u8, u8)

fn hold_at(fix: Vec2, shape: Shape) -> Hold {
  Hold { fix, outward: F32(shape.0) / 256 * tau, length: 10 + F32(shape.1) / 255 * 16 }
}

// The second loop slides away from the first until there's only just room for it.
fn neighbors(first: Shape, second: Shape, toward: u8) -> (Hold, Hold) {
  layout = Layout { holds: [hold_at(vec2(30, -20), first)], runways: Layout.first().runways }
  var hold = hold_at(vec2(30, -20), second)
  while not layout.has_room_for(hold) { hold.fix += direction(F32(toward) / 256 * tau) * 0.1 }
  (layout.holds[0], hold)
}

test "loops that have their own levels keep their laps apart, in any gust" (
  shapes: (Shape, Shape),
  toward: u8,
  level: Level,
  gust: u8,
) {
  (one, other) = neighbors(shapes.0, shapes.1, toward)
  stray = (other.center() - one.center()).normalize_or_zero() * (F32(gust) / 50)
  expect not come_close(Leg.lap(one, level, stray, 0).path, Leg.lap(other, level, -stray, 0).path)
}

test "a loop needs no more than a few miles between it and the next" (
  shapes: (Shape, Shape),
  toward: u8,
) {
  (one, other) = neighbors(shapes.0, shapes.1, toward)
  oval = Path(one.oval(7).resampled(0.35))
  expect other.oval(7).resampled(0.35).any(at => oval.distance_to(at) < 6.5)
}

import math { tau }
import shading { direction, vec2 }

fn bare() -> Layout { Layout { runways: Layout.first().runways } }

fn is_near(a: Vec2, b: Vec2) -> Bool { (a - b).length() < 0.1 }

test "a route is flown toward the airport, whichever way it was drawn" {
  var inbound = bare(), outbound = bare()
  add_route(edit inbound, [vec2(90, 0), vec2(30, 0)])
  add_route(edit outbound, [vec2(30, 0), vec2(90, 0)])
  expect inbound == outbound and inbound.routes[0].start().at == vec2(90, 0)
}

test "a route with no loop in reach gets one where it ends" {
  var layout = bare()
  add_route(edit layout, [vec2(90, 0), vec2(30, 0)])
  expect layout.holds_fed_by(layout.routes[0]) == layout.holds and layout.holds.size == 1
  expect (layout.holds[0].center() - vec2(36, 0)).length() < 6

  add_route(edit layout, [vec2(40, 70), vec2(40, 10)])
  expect layout.holds.size == 1 and is_near(layout.routes[1].end().at, vec2(40, 10))
}

test "a route's corners are rounded, and only the end of a long scribble is kept" {
  expect smoothed([vec2(20, 0), vec2(0, 0), vec2(0, 20)]).distance_to(vec2(0, 0)) > 1
  long = smoothed([vec2(0, 0), vec2(400, 0)])
  expect is_near(long.start().at, vec2(250, 0)) and is_near(long.end().at, vec2(400, 0))
}

test "a line and an oval make the same loop, with its fix toward the airport" {
  oval = List.filled_by(40, k => vec2(0, -40) + direction(F32(k) / 40 * tau) * vec2(4, 10))
  for stroke in [oval, [vec2(0, -50), vec2(0, -30)]] {
    var layout = bare()
    add_hold(edit layout, stroke)
    expect is_near(layout.holds[0].fix, vec2(0, -30))
    expect is_near(layout.holds[0].center(), vec2(0, -39))
    expect layout.routes.size == 1
  }
}

test "a loop can't be drawn on top of another" {
  var layout = Layout.first()
  expect add_hold(edit layout, [vec2(28, 2), vec2(46, 2)]) fails Refusal.holds_overlap
  expect layout == Layout.first()
}

test "a runway lies along its stroke, at a sensible length" {
  var layout = bare()
  add_runway(edit layout, [vec2(10, 40), vec2(10, 20), vec2(10, 0)])
  expect layout.runways[3] == Runway { from: vec2(10, 26), to: vec2(10, 14) }
}

test "a click draws nothing" {
  var layout = bare()
  expect add_route(edit layout, []) fails Refusal.too_short
  expect add_hold(edit layout, [vec2(5, 5)]) fails Refusal.too_short
  expect add_runway(edit layout, [vec2(5, 5), vec2(6, 5)]) fails Refusal.too_short
}

test "a stroke has to span three miles" {
  var layout = bare()
  expect add_runway(edit layout, [vec2(5, 5), vec2(7.99, 5)]) fails Refusal.too_short
  add_runway(edit layout, [vec2(5, 5), vec2(8.01, 5)])
  expect layout.runways.size == 4
}

test "the airspace holds only so much" {
  var layout = bare()
  row = List.filled_by(12, k => [vec2(F32(k) * 30, -200), vec2(F32(k) * 30, -100)])
  for stroke in row { add_route(edit layout, stroke) }
  for stroke in row[..3] { add_runway(edit layout, stroke) }
  expect add_route(edit layout, row[0]) fails Refusal.too_many_routes
  expect add_hold(edit layout, row[0]) fails Refusal.too_many_holds
  expect add_runway(edit layout, row[0]) fails Refusal.too_many_runways
}

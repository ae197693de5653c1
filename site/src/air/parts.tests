import shading { vec2 }

const far_runway = Runway { from: vec2(90, 90), to: vec2(97, 90) }

fn after_drag(part: Part, from: Vec2, to: Vec2) -> Layout {
  dragged(Layout.first(), part, from, to) else panic("it didn't fit")
}

test "the nearest part is picked, and a loop can be picked by its middle" {
  layout = Layout.first()
  expect part_near(layout, vec2(0.3, 3), 2) == :runway(1)
  expect part_near(layout, vec2(-37, 1), 2) == :hold(3)
  expect part_near(layout, layout.routes[2].pose_at(10).at + vec2(1, 0), 2) == :route(2)
  expect part_near(layout, vec2(12, 0), 2) is none
}

test "anything can be erased but the last runway" {
  var layout = Layout.first()
  for part in [Part.route(0), :hold(1), :runway(0), :runway(0)] { erase(edit layout, part) }
  expect layout.routes == Layout.first().routes[1..]
  expect layout.holds == [0, 2, 3, 4, 5].map(k => Layout.first().holds[k])
  expect erase(edit layout, :runway(0)) fails Refusal.last_runway
  expect layout.runways == Layout.first().runways[2..]
}

test "a route bends where it's pulled, and its far end stays put" {
  route = Layout.first().routes[0]
  pulled = after_drag(:route(0), route.start().at, route.start().at + vec2(8, 0)).routes[0]
  expect (pulled.start().at - route.start().at - vec2(8, 0)).length() < 0.1
  expect (pulled.end().at - route.end().at).length() < 0.1
}

test "a loop goes on pointing away from the airport, and can't be dropped on another" {
  center = Layout.first().holds[0].center()
  moved = after_drag(:hold(0), center, vec2(0, 60)).holds[0]
  expect (moved.fix - vec2(0, 50.5)).length() < 0.1
  expect dragged(Layout.first(), :hold(0), center, center * -1) is none

  // Its own old place is no obstacle.
  nudged = after_drag(:hold(0), center, center + vec2(1, 0)).holds
  expect (nudged[0].fix - vec2(28, 0)).length() < 0.1 and nudged[1..] == Layout.first().holds[1..]
}

test "a runway slides without turning" {
  moved = after_drag(:runway(1), vec2(0, 1), vec2(10, 1)).runways[1]
  expect (moved.from - vec2(10, -3.5)).length() < 0.01
    and (moved.to - vec2(10, 3.5)).length() < 0.01
}

test "a runway that lies inside a loop can be picked" {
  var layout = Layout.first()
  layout.runways.push(Runway { from: vec2(33, 0), to: vec2(40, 0) })
  expect part_near(layout, vec2(36, 0.1), 2) == :runway(3)
}

test "wherever a runway or a route lies, a click right beside it picks it" (
  at: (i8, i8),
  aside: i8,
  is_runway: Bool,
) {
  (from, to) = (vec2(F32(at.0), F32(at.1)) / 3, vec2(F32(at.0) + 18, F32(at.1)) / 3)
  var layout = Layout { holds: Layout.first().holds, runways: [far_runway] }
  if is_runway {
    layout.runways.push(Runway { from, to })
  } else {
    layout.routes.push(smoothed([from, to]))
  }

  picked = part_near(layout, from.mix(to, 0.5) + vec2(0, F32(aside) / 128), 2)
  expect picked == (if is_runway { Part.runway(1) } else { Part.route(0) })
}

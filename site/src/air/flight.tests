import shading { vec2 }
import ./layout { Layout }

// The levels' ovals are about a mile apart at their far ends, so this tells one from the next.
fn passes_through(path: Path, points: [Vec2]) -> Bool {
  points.all(point => path.distance_to(point) < 0.2)
}

test "in still air, an aircraft joins and laps the oval of its own level" (level: Level) {
  (route, hold) = (Layout.first().routes[1], Layout.first().holds[1])
  inbound = Leg.inbound(route, hold, level, Vec2.zero(), 0)
  lap = Leg.lap(hold, level, Vec2.zero(), 0)
  expect passes_through(inbound.path, route.points + hold.way_in(level).points)
  for other in 0..8 {
    expect passes_through(lap.path, hold.oval(other).points) == (other == level)
  }
}

test "the wind pushes the far end of a lap aside, and leaves the fix alone" {
  hold = Layout.first().holds[0]
  lap = Leg.lap(hold, 3, vec2(0, 1), 0)
  expect passes_through(lap.path, [hold.fix, hold.fix + vec2(17.1, 1)])
}

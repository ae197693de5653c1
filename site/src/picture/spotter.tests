import ../air/layout { Layout }
import ../air/world { World }

test "an aircraft grows as it sinks down the string toward the threshold" {
  var world = World.first(), seen = List<Sighting>()
  layout = Layout.first()
  world.demand = 0
  expect sightings(world.tower, 0).is_empty()
  while world.tower.line.landings == 0 {
    world.tick(layout)
    if world.tower.flights[0].leg.stage == :on_final {
      seen += sightings(world.tower, F64(world.now()))
    }
  }

  expect seen.size == final_seconds
  for k in 1..seen.size {
    (before, after) = (seen[k - 1], seen[k])
    expect after.at.x < before.at.x and after.at.y > before.at.y and after.span > before.span
  }

  expect seen[0].at.y > 10 and (seen[seen.size - 1].at - spot(0, 0, 0).at).length() < 4
}

import ../air/layout { Layout }
import ../air/world { World }

test "the strips say who was moved, and the gap that each keeps" {
  var world = World.first()
  layout = Layout.first()
  for weight in [Weight.heavy, :light, :light] {
    expect world.tower.admit(weight, layout.routes[0], layout.holds[0], world.wind)
  }

  shown = strips(world.tower, 5)
  expect shown.map(strip => strip.move_text()) == ["+1", "+1", "−2"]
  expect shown.map(strip => strip.gap) == [none, 60, 60]
  expect shown[2].weight == :heavy and shown[2].doing == "inbound"
  expect strips(world.tower, 2).size == 2
  expect strips(world.tower, 1, marked: [0, none]) == [shown[0], shown[2]]
}

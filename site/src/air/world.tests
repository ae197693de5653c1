import ./watch { Notebook }

const hour = 3600

fn busy_world(demand: Int) -> World {
  var world = World(Layout.first(), Wind { bearing: 270 }, 1)
  world.demand = demand
  world
}

fn watched(edit world: World, seconds: Int) -> Notebook {
  var notebook = Notebook {}
  notebook.watch(edit world, Layout.first(), seconds)
  notebook
}

test "a busy evening keeps the rules, through several changes of runway" {
  var world = busy_world(48)
  notebook = watched(edit world, 6 * hour)
  expect 270 < notebook.came.size < 306
  expect notebook.touchdowns.size > 230 and notebook.laps > 100
}

test "reordering lands more aircraft, and those that can't fit go elsewhere" {
  var reordered = busy_world(80), unordered = busy_world(80)
  unordered.tower.set_reordering(false)
  (more, fewer) = (watched(edit reordered, 4 * hour), watched(edit unordered, 4 * hour))
  expect more.touchdowns.size > fewer.touchdowns.size + 10
  expect unordered.tower.savings.seconds == 0 and reordered.tower.savings.seconds > 1200
  expect unordered.diverted > reordered.diverted > 0
}

test "everyone who came has landed, once the traffic stops" {
  var world = busy_world(80)
  var notebook = watched(edit world, hour)
  world.demand = 0
  notebook.watch(edit world, Layout.first(), 2 * hour)
  expect notebook.touchdowns.size == notebook.came.size > 50
  expect world.tower.flights.is_empty() and world.tower.stacks.berths.is_empty()
}

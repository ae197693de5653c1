import shading { vec2 }
import ./evenings { end_of_line, held_world, hour, swing_wind }
import ./parts
import ./path { Path }
import ./sketch
import ./watch { Notebook }

fn busy_world(demand: Int) -> World {
  var world = World(Layout.first(), Wind { bearing: 270 }, 1)
  world.demand = demand
  world
}

fn watched(edit world: World, seconds: Int) -> Notebook {
  var notebook = Notebook {}
  notebook.watch(edit world, Layout.first(), seconds)
  notebook
}

test "a busy evening keeps the rules, through several changes of runway" {
  var world = busy_world(48)
  notebook = watched(edit world, 6 * hour)
  expect 270 < notebook.came.size < 306
  expect notebook.touchdowns.size > 230 and notebook.laps > 100
  expect notebook.changeovers().size == 4 and notebook.changeovers().min() == 200
}

test "reordering lands more aircraft, and those that can't fit go elsewhere" {
  var reordered = busy_world(80), unordered = busy_world(80)
  unordered.tower.set_reordering(false)
  (more, fewer) = (watched(edit reordered, 4 * hour), watched(edit unordered, 4 * hour))
  expect more.touchdowns.size > fewer.touchdowns.size + 10
  expect unordered.tower.savings.seconds == 0 and reordered.tower.savings.seconds > 1200
  expect unordered.diverted > reordered.diverted > 0
}

test "everyone who came has landed, once the traffic stops" {
  var world = busy_world(80)
  var notebook = watched(edit world, hour)
  world.demand = 0
  notebook.watch(edit world, Layout.first(), 2 * hour)
  expect notebook.touchdowns.size == notebook.came.size > 50
  expect world.tower.flights.is_empty() and world.tower.stacks.berths.is_empty()
}

// The opening world, two hours on. At 80 arrivals an hour, its loops are full by then.
fn after_two_hours(demand: Int) -> (World, Notebook) {
  var world = World.first()
  world.demand = demand
  notebook = watched(edit world, 2 * hour)
  (world, notebook)
}

fn expect_to_go_on(take evening: (World, Notebook), layout: Layout) {
  var (world, notebook) = evening
  came = notebook.came.size
  notebook.watch(edit world, layout, 2 * hour)
  expect notebook.came.size > came + 8
}

// This lies along loop 3 of the opening airspace.
const western_stroke = [vec2(-27, 0), vec2(-48.1, 0)]

test "a loop that's drawn where one was erased shares its levels with those still flying it" {
  var layout = Layout.first()
  for part in [parts.Part.hold(3), :hold(1)] { parts.erase(edit layout, part) }
  sketch.add_hold(edit layout, western_stroke)
  expect_to_go_on(after_two_hours(80), layout)
}

test "so does a neighbor that's pulled to where a loop was erased" {
  var layout = Layout.first()
  (from, to) = (layout.holds[2].center(), layout.holds[3].center())
  parts.erase(edit layout, :hold(3))
  pulled = parts.dragged(layout, :hold(2), from, to) else panic("it didn't fit")
  expect_to_go_on(after_two_hours(80), pulled)
}

test "so does a loop that's drawn on an old one's place in a blank sky" {
  var layout = Layout { runways: Layout.first().runways }
  sketch.add_hold(edit layout, western_stroke)
  expect_to_go_on(after_two_hours(47), layout)
}

// The nearest that two aircraft are to each other while they lap on the same level, in miles.
fn nearest_on_a_level(world: World) -> F32 {
  legs = world.tower.flights.map((_, flight) => flight.leg).filter(leg => leg.stage is :holding(_))
  var nearest = F32.infinity()
  for k, leg in legs {
    for other in legs[..k].filter(other => other.stage == leg.stage) {
      apart = leg.pose_at(F64(world.now())).at - other.pose_at(F64(world.now())).at
      nearest = min(nearest, apart.length())
    }
  }

  nearest
}

test "aircraft on one level never meet, though a loop is drawn across another" {
  var layout = Layout { runways: Layout.first().runways }, world = busy_world(80)
  for x in [F32(25), 39] {
    sketch.add_hold(edit layout, [vec2(x, 0), vec2(x + 21, 0)]) catch :holds_overlap {}
  }

  for _ in 0..4 * hour {
    world.tick(layout)
    expect nearest_on_a_level(world) > 0.9
  }
}

test "a loop that's drawn somewhere new has all eight of its levels" {
  var (world, _) = after_two_hours(80)
  var layout = Layout { runways: Layout.first().runways }
  sketch.add_hold(edit layout, [vec2(0, 60), vec2(0, 80)])
  for _ in 0..8 {
    expect world.tower.admit(:medium, layout.routes[0], layout.holds[0], world.wind)
  }
}

test "swinging the wind away and straight back costs no time" {
  var world = held_world(hour)
  end = end_of_line(world)
  swing_wind(edit world, 300)
  expect world.tower.approach.name() == "30" and end_of_line(world) != end
  swing_wind(edit world, 240)
  expect end_of_line(world) == end
}

test "nor does it at any other moment, however far it's swung" (minutes: u8, turns: [u8; 3]) {
  var world = held_world(Int(minutes) * 29)
  end = end_of_line(world)
  for turn in turns { swing_wind(edit world, F32(turn) / 256 * 360) }
  swing_wind(edit world, 240)
  expect end_of_line(world) == end
}

test "but a swing and back can leave another runway in use, if the first was only being kept" {
  var world = held_world(hour), names = List<Text>()
  for bearing in [F32(270), 280, 270] {
    swing_wind(edit world, bearing)
    names.push(world.tower.approach.name())
  }

  expect names == ["24", "30", "30"]
}

test "a route that feeds two loops fills them both before anyone is diverted" {
  var layout = Layout.blank(Layout.first().runways[0]), world = busy_world(80)
  var notebook = Notebook {}
  for x in [F32(-9), 9] { sketch.add_hold(edit layout, [vec2(x, 30), vec2(x, 49)]) }
  layout.routes = [Path([vec2(0, 90), vec2(0, 52)])]
  notebook.watch(edit world, layout, hour)
  expect world.diverted > 0 and world.tower.stacks.berths.size > 12
}

test "a runway that's favored stays in use, even beside one that faces the wind as well" {
  var layout = Layout.first(), world = held_world(0), notebook = Notebook {}
  for y in [F32(10), 14] { sketch.add_runway(edit layout, [vec2(4, y), vec2(-4, y)]) }
  for runway in layout.runways[3..] {
    world.favor(runway.approaches()[0])
    notebook.watch(edit world, layout, 60)
    expect world.tower.approach == runway.approaches()[0] and world.wind.degrees() == 270
  }
}

test "so does one that's then pulled aside" {
  var layout = Layout.first(), world = World.first()
  for y in [F32(-12), 12] { sketch.add_runway(edit layout, [vec2(4, y), vec2(-4, y)]) }
  world.favor(layout.runways[4].approaches()[0])
  world.choose_runway(layout)
  pulled = parts.dragged(layout, :runway(4), vec2(0, 12), vec2(0, 14)) else panic("it didn't fit")
  world.choose_runway(pulled)
  expect world.tower.approach == pulled.runways[4].approaches()[0]
}

// Which runway is in use, and which end of it.
fn end_in_use(world: World, layout: Layout) -> Size? {
  layout.runways.flat_map(runway => runway.approaches()).find(world.tower.approach)
}

test "pulling a runway, or undoing that, never changes which is in use" (
  flower: u8,
  runway: u8,
  pull: (i8, i8),
) {
  layout = Layout.random_flower(flower)
  (part, to) = (parts.Part.runway(runway % layout.runways.size), vec2(F32(pull.0), F32(pull.1)))
  pulled = parts.dragged(layout, part, vec2(0, 0), to) else panic("it didn't fit")
  var world = World(layout, Wind { bearing: 0 }, 1)
  for bearing in 0..360 {
    world.wind.bearing = F32(bearing) + 0.25
    world.choose_runway(layout)
    in_use = end_in_use(world, layout)
    for shown in [pulled, layout] {
      world.choose_runway(shown)
      expect end_in_use(world, shown) == in_use
    }
  }
}

// How many land in eight hours, and a checksum of who landed, on which runway and in which second.
fn landings_in(layout: Layout, demand: Int) -> (Int, Int) {
  var world = World(layout, Wind { bearing: 240 }, 1), checksum = 0
  world.demand = demand
  for _ in 0..8 * hour {
    world.tick(layout)
    landing = world.tower.line.latest else continue
    if landing.lands_at != world.now() { continue }
    flight = world.tower.flights[landing.arrival.ticket]
    runway = flight.approach.name().to_int() else panic("a runway's name is a number")
    for number in [flight.ticket, runway, landing.lands_at] {
      checksum = (checksum * 30_011 + number) % 1_000_000_007
    }
  }

  (world.tower.line.landings, checksum)
}

// The wind veers through a whole circle, so every runway is used from both ends.
test "an evening in which nothing is edited has the landings that it always had" {
  set_time_limit(2m)
  expect landings_in(Layout.first(), 15) == (116, 131_054_585)
  expect landings_in(Layout.first(), 47) == (350, 535_476_839)
  expect landings_in(Layout.first(), 80) == (360, 589_589_897)

  // This flower has four runways, and no other has them closer together.
  expect landings_in(Layout.random_flower(0), 47) == (349, 750_621_230)
}

import shading { vec2 }
import ../air/evenings { at, held_world, hour, ticket_of }
import ../air/layout { Layout }
import ../air/sketch
import ../air/world { World }

fn details(callsign: Str, world: World) -> Details {
  details_of(world.tower.flights[ticket_of(callsign, world)], world.tower)
}

test "the details say when an aircraft lands, how long it waits, and whose queue it's in" {
  world = held_world(hour)
  gull = ticket_of("Gull 24", world)
  expect details("Gull 24", world).queue
    == Queue { ahead: 0, leader: gull, leader_callsign: "Gull 24" }
  expect details("Condor 45", world) == Details {
    ticket: 44,
    callsign: "Condor 45",
    weight: :heavy,
    doing: "inbound",
    moved_up: -3,
    runway: "24",
    lands_at: at(1, 30, 42),
    laps: 2,
    wait: 13 * 60 + 33,
    queue: Queue { ahead: 26, leader: gull, leader_callsign: "Gull 24" },
    calling: :may_be_called,
    lap_refusal: none,
  }
}

test "one long route makes a queue, whose leader doesn't wait at all" {
  var layout = Layout.first()
  sketch.add_route(edit layout, [vec2(-80, -48), vec2(20, -48), vec2(60, -30), vec2(48, -6)])
  world = held_world(2 * hour, layout: layout)
  expect world.tower.waits.mean() == 10 * 60 + 21
  (swan, condor) = (details("Swan 99", world), details("Condor 71", world))
  expect swan.callsign == "Swan 99" and swan.laps == 4 and swan.wait == 21 * 60 + 53
  expect swan.queue == Queue { ahead: 26, leader: condor.ticket, leader_callsign: "Condor 71" }
  expect condor.wait == 0 and condor.queue?.ahead == 0
}

test "an aircraft keeps its details while it rolls out, though others land behind it" {
  layout = Layout.first()
  var world = held_world(hour)
  on_final = details("Gull 24", world)
  expect on_final.moved_up == 2
  while world.now() < on_final.lands_at { world.tick(layout) }
  while world.tower.flights.has(on_final.ticket) {
    expect details("Gull 24", world) == Details { ..on_final, doing: "landed", queue: none }
    world.tick(layout)
  }

  expect world.tower.line.latest?.arrival.ticket != on_final.ticket
}

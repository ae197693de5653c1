// Giving an aircraft one more lap.
import ../rules/line { Arrival }
import ../rules/sequencer { every_order }
import ../rules/wake { Weight }
import ./evenings {
  at, end_of_line, held_and_watched, held_world, hour, landing_of, swing_wind, ticket_of,
}
import ./foresight { expect_to_fly_as_foreseen }
import ./layout { Layout }
import ./tower { Tower }
import ./watch { Notebook }
import ./world { World }

// The laps, the landing time and the wait that its card gives.
fn plan_for(ticket: Int, world: World) -> (Int, Int, Int) {
  (flight, lands_at) = (world.tower.flights[ticket], landing_of(ticket, world))
  (flight.laps_before(lands_at), lands_at, flight.wait_until(lands_at))
}

// Plays until this aircraft lands, and counts the laps that it begins.
fn laps_until_landing(ticket: Int, edit world: World, edit notebook: Notebook) -> Int {
  layout = Layout.first()
  var laps = 0
  loop {
    notebook.watch(edit world, layout, 1)
    leg = world.tower.flights[ticket].leg
    if leg.stage == :landed { return laps }
    if leg.stage is :holding(_) and leg.starts_at == world.now() { laps += 1 }
  }
}

test "a lap moves an aircraft back and leaves the cleared alone, and it can't have a second" {
  var world = held_world(hour)
  petrel = ticket_of("Petrel 44", world)
  before = copy world.tower.line
  expect plan_for(petrel, world) == (0, at(1, 25, 52), at(0, 2, 14))
  expect world.tower.give_lap(petrel)
  expect plan_for(petrel, world) == (1, at(1, 29, 42), at(0, 6, 4))
  expect end_of_line(world) == at(1, 36, 2) and world.tower.line.slots[..20] == before.slots[..20]
  expect_to_fly_as_foreseen(world.tower)

  expect world.tower.lap_refusal(petrel) == :has_had_one and not world.tower.give_lap(petrel)
  expect landing_of(petrel, world) == at(1, 29, 42)
}

test "a lap can put an aircraft last in line" {
  var world = held_world(hour)
  tern = ticket_of("Tern 52", world)
  expect landing_of(tern, world) == at(1, 35, 2) and world.tower.give_lap(tern)
  expect plan_for(tern, world) == (1, at(1, 40, 24), at(0, 5, 23))
  expect end_of_line(world) == at(1, 40, 24)
}

test "nobody who is cleared can be given a lap, and everyone else can have theirs" {
  var world = held_world(hour)
  gull = ticket_of("Gull 39", world)
  expect world.tower.flights[gull].leg.stage is :holding(_)
  for place, slot in copy world.tower.line.slots {
    expect (world.tower.lap_refusal(slot.arrival.ticket) == :is_cleared) == (place < 20)
    expect world.tower.give_lap(slot.arrival.ticket) == (place >= 20)
  }

  expect_to_fly_as_foreseen(world.tower)
}

test "a lap stands as more aircraft come" {
  var (world, notebook) = held_and_watched(2 * hour)
  tern = ticket_of("Tern 87", world)
  expect landing_of(tern, world) == at(2, 27, 25)
  notebook.ask_for_lap(edit world, tern)
  expect landing_of(tern, world) == at(2, 28, 37) and end_of_line(world) == at(2, 40, 27)
  expect laps_until_landing(tern, edit world, edit notebook) >= 1 and world.now() >= at(2, 28, 37)
  expect world.tower.lap_refusal(tern) == :has_had_one
}

test "with reordering off, a lap holds up those behind" {
  var world = held_world(hour)
  petrel = ticket_of("Petrel 44", world)
  world.tower.set_reordering(false)
  expect end_of_line(world) == at(1, 37, 2) and world.tower.give_lap(petrel)
  expect plan_for(petrel, world) == (1, at(1, 29, 1), at(0, 5, 23))
  expect end_of_line(world) == at(1, 40, 11)
}

test "a lap stands across a change of runway" {
  var (world, notebook) = held_and_watched(hour)
  gull = ticket_of("Gull 49", world)
  expect plan_for(gull, world).0 == 1
  notebook.ask_for_lap(edit world, gull)
  expect plan_for(gull, world).0 == 2 and landing_of(gull, world) == at(1, 38, 17)
  swing_wind(edit world, 60)
  expect world.tower.flights[gull].approach.name() == "06" and plan_for(gull, world).0 >= 2
  expect laps_until_landing(gull, edit world, edit notebook) >= 2
}

test "a lap given during a change of runway keeps the laps that were due to that" {
  var (world, notebook) = held_and_watched(hour)
  petrel = ticket_of("Petrel 44", world)
  expect plan_for(petrel, world).0 == 0
  swing_wind(edit world, 60)
  notebook.ask_for_lap(edit world, petrel)
  swing_wind(edit world, 240)
  expect plan_for(petrel, world).0 == 3
    and laps_until_landing(petrel, edit world, edit notebook) == 3
}

test "a call takes away none of the laps that an aircraft owes" {
  var (world, notebook) = held_and_watched(hour)
  condor = ticket_of("Condor 45", world)
  expect plan_for(condor, world).0 == 2
  notebook.ask_for_lap(edit world, condor)
  expect world.tower.call_in(condor)
  expect laps_until_landing(condor, edit world, edit notebook) == 3
}

test "a lap is refused for the called aircraft, and for one that would hold it up" {
  var world = held_world(hour)
  tern = ticket_of("Tern 52", world)
  condor = ticket_of("Condor 45", world)
  petrel = ticket_of("Petrel 44", world)
  expect world.tower.call_in(tern)
  (call, promised) = (world.tower.call, landing_of(tern, world))
  expect world.tower.lap_refusal(tern) == :is_called and not world.tower.give_lap(tern)
  expect world.tower.lap_refusal(condor) == :delays_call and not world.tower.give_lap(condor)
  expect world.tower.give_lap(petrel)
    and world.tower.call == call
    and landing_of(tern, world) == promised

  world.tower.withdraw_call()
  expect world.tower.give_lap(tern) and world.tower.give_lap(condor)
}

// The soonest that any order lands the called aircraft, if the other flies one more lap.
fn soonest_despite_lap(tower: Tower, called: Int, lapping: Int) -> Int? {
  arrivals = tower.line.open_arrivals().map(arrival => {
    flight = tower.flights[arrival.ticket]
    if arrival.ticket != lapping { return arrival }
    laps = flight.laps_before(tower.line.lands_at(lapping)) + 1
    Arrival { ..arrival, ready_at: arrival.ready_at + laps * flight.hold.lap_seconds() }
  })

  every_order(tower.line, arrivals).map(order => order.lands_at(called)).min()
}

test "a lap is refused for a call's sake only if every order would delay the called aircraft" (
  aircraft: [(Weight, u8, u8); 6],
  choice: u8,
) {
  set_time_limit(3m)
  (layout, world) = (Layout.first(), World.first())
  var tower = copy world.tower
  for (weight, petal, wait) in aircraft {
    expect tower.admit(weight, layout.routes[petal % 6], layout.holds[petal % 6], world.wind)
    for _ in 0..wait % 60 { tower.tick(world.wind) }
  }

  called = Int(choice % 6)
  expect tower.call_in(called)
  promised = tower.line.lands_at(called)
  for ticket in 0..6 {
    var asked = copy tower
    expect asked.give_lap(ticket) == (soonest_despite_lap(tower, called, ticket) == promised)
    expect asked.call == tower.call and asked.line.lands_at(called) == promised
  }
}

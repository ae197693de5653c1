// Calling an aircraft in.
import ./evenings {
  at, end_of_line, held_and_watched, held_world, hour, landing_of, swing_wind, ticket_of,
}
import ./foresight { expect_to_fly_as_foreseen }
import ./layout { Layout }
import ./tower { Call }

test "a call moves an aircraft up and leaves the cleared alone, and can be withdrawn" {
  var world = held_world(hour)
  condor = ticket_of("Condor 45", world)
  before = copy world.tower.line
  expect before.cleared == 20 and end_of_line(world) == at(1, 36, 2)
  expect world.tower.call_in(condor)
  expect world.tower.call == Call { ticket: condor, sooner: at(0, 6, 50) }
  expect landing_of(condor, world) == at(1, 23, 52) and end_of_line(world) == at(1, 36, 42)
  expect world.tower.line.slots[..20] == before.slots[..20]
  expect_to_fly_as_foreseen(world.tower)

  world.tower.withdraw_call()
  expect world.tower.call is none and end_of_line(world) == at(1, 36, 2)
}

test "nobody who is cleared can be called, and nobody at all while reordering is off" {
  var world = held_world(hour)
  gull = ticket_of("Gull 39", world)
  tern = ticket_of("Tern 42", world)
  expect world.tower.flights[gull].leg.stage is :holding(_) and not world.tower.call_in(gull)
  expect world.tower.call_in(tern) and landing_of(tern, world) == at(1, 23, 52)
  expect not world.tower.call_in(gull) and world.tower.call == Call { ticket: tern, sooner: 0 }

  world.tower.set_reordering(false)
  open = world.tower.line.open_arrivals().map(arrival => arrival.ticket)
  expect world.tower.call is none and open == open.sorted()
  expect not open.any(ticket => world.tower.call_in(ticket))
  world.tower.set_reordering(true)
  expect world.tower.call is none
}

test "calling another aircraft withdraws the first call" {
  var world = held_world(2 * hour)
  pipit = ticket_of("Pipit 92", world)
  finch = ticket_of("Finch 91", world)
  expect landing_of(pipit, world) == at(2, 35, 15) and world.tower.call_in(pipit)
  expect landing_of(pipit, world) == at(2, 27, 35) and end_of_line(world) == at(2, 41, 5)
  expect world.tower.call_in(finch) and world.tower.call?.ticket == finch
  expect landing_of(finch, world) == at(2, 27, 16) and end_of_line(world) == at(2, 41, 26)
}

test "a call holds through a rush of traffic, and ends in the second that its aircraft is cleared" {
  var (world, notebook) = held_and_watched(2 * hour)
  condor = ticket_of("Condor 97", world)
  layout = Layout.first()
  expect landing_of(condor, world) == at(2, 40, 15) and world.tower.call_in(condor)
  world.demand = 80
  while world.tower.place_of(condor) is some(place) {
    expect landing_of(condor, world) == at(2, 33, 15)
    expect (world.tower.call is none) == (place < world.tower.line.cleared)
    notebook.watch(edit world, layout, 1)
  }

  expect world.now() == at(2, 33, 15) and world.tower.flights[condor].leg.stage == :landed
}

test "a call holds across a change of runway, as if it had been made afterward" (turn: u8) {
  set_time_limit(3m)
  var early = held_world(hour)
  var late = copy early
  ticket = early.tower.line.open_arrivals()[turn % 11].ticket
  expect early.tower.call_in(ticket)
  swing_wind(edit early, F32(turn) / 256 * 360)
  swing_wind(edit late, F32(turn) / 256 * 360)
  expect late.tower.call_in(ticket)
  expect early.tower.call?.ticket == ticket and early.tower.line.slots == late.tower.line.slots
}

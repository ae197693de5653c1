// Calling an aircraft in. A callsign's number is one more than its ticket.
import ./evenings { at, end_of_line, held_and_watched, held_world, hour, swing_wind }
import ./foresight { expect_to_fly_as_foreseen }
import ./layout { Layout }
import ./tower { Call }
import ./world { World }

pub fn landing_of(number: Int, world: World) -> Int { world.tower.line.lands_at(number - 1) }

test "a call moves an aircraft up and leaves the cleared alone, and can be withdrawn" {
  var world = held_world(hour)
  before = copy world.tower.line
  expect before.cleared == 20 and end_of_line(world) == at(1, 36, 2)
  expect world.tower.call_in(44)
  expect world.tower.call == Call { ticket: 44, sooner: at(0, 6, 50) }
  expect landing_of(45, world) == at(1, 23, 52) and end_of_line(world) == at(1, 36, 42)
  expect world.tower.line.slots[..20] == before.slots[..20]
  expect_to_fly_as_foreseen(world.tower)

  world.tower.withdraw_call()
  expect world.tower.call is none and end_of_line(world) == at(1, 36, 2)
}

test "nobody who is cleared can be called, and nobody at all while reordering is off" {
  var world = held_world(hour)
  expect world.tower.flights[38].leg.stage is :holding(_) and not world.tower.call_in(38)
  expect world.tower.call_in(41) and landing_of(42, world) == at(1, 23, 52)
  expect not world.tower.call_in(38) and world.tower.call == Call { ticket: 41, sooner: 0 }

  world.tower.set_reordering(false)
  open = world.tower.line.open_arrivals().map(arrival => arrival.ticket)
  expect world.tower.call is none and open == open.sorted()
  expect not open.any(ticket => world.tower.call_in(ticket))
  world.tower.set_reordering(true)
  expect world.tower.call is none
}

test "calling another aircraft withdraws the first call" {
  var world = held_world(2 * hour)
  expect landing_of(92, world) == at(2, 35, 15) and world.tower.call_in(91)
  expect landing_of(92, world) == at(2, 27, 35) and end_of_line(world) == at(2, 41, 5)
  expect world.tower.call_in(90) and world.tower.call?.ticket == 90
  expect landing_of(91, world) == at(2, 27, 16) and end_of_line(world) == at(2, 41, 26)
}

test "a call holds through a rush of traffic, and ends in the second that its aircraft is cleared" {
  var (world, notebook) = held_and_watched(2 * hour)
  layout = Layout.first()
  expect landing_of(97, world) == at(2, 40, 15) and world.tower.call_in(96)
  world.demand = 80
  while world.tower.place_of(96) is some(place) {
    expect landing_of(97, world) == at(2, 33, 15)
    expect (world.tower.call is none) == (place < world.tower.line.cleared)
    notebook.watch(edit world, layout, 1)
  }

  expect world.now() == at(2, 33, 15) and world.tower.flights[96].leg.stage == :landed
}

test "a call holds across a change of runway, as if it had been made afterward" (turn: u8) {
  set_time_limit(3m)
  var early = held_world(hour)
  var late = copy early
  ticket = early.tower.line.open_arrivals()[turn % 11].ticket
  expect early.tower.call_in(ticket)
  swing_wind(edit early, F32(turn) / 256 * 360)
  swing_wind(edit late, F32(turn) / 256 * 360)
  expect late.tower.call_in(ticket)
  expect early.tower.call?.ticket == ticket and early.tower.line.slots == late.tower.line.slots
}

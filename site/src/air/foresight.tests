// What's foreseen for an aircraft is what it goes on to fly.
import ./flight { Leg }
import ./layout { Layout }
import ./tower { Tower }
import ./wind { Wind }
import ./world { World }

// The legs that each aircraft begins from now on, by ticket, while nothing changes the plan.
fn legs_to_come(take tower: Tower) -> Map<Int, List<Leg>> {
  var legs = Map<Int, List<Leg>>()
  while not tower.line.slots.is_empty() {
    tower.tick(Wind { bearing: 240 })
    for ticket, flight in tower.flights {
      if flight.leg.starts_at == tower.line.now { legs.get_or_insert(ticket, []).push(flight.leg) }
    }
  }

  legs
}

pub fn expect_to_fly_as_foreseen(tower: Tower) {
  flown = legs_to_come(tower)
  for slot in tower.line.slots {
    (flight, legs) = (tower.flights[slot.arrival.ticket], flown[slot.arrival.ticket])
    laps = legs.count(leg => leg.stage is :holding(_))
    expect flight.laps_before(slot.lands_at) == laps

    way_ahead = flight.way_ahead(slot.lands_at)
    arc_and_final = legs.filter(leg => leg.stage is :fanning | :on_final).map(leg => leg.path)
    expect way_ahead[min(laps, 1)..] == arc_and_final
    if laps > 0 {
      expect way_ahead[0] == flight.leg.stage.level().map(level => flight.hold.oval(level))
    }

    expect legs.last()?.stage == :landed and legs.last()?.starts_at == slot.lands_at
  }
}

test "each aircraft flies the laps and the arc that are foreseen" (minutes: u8, is_busy: Bool) {
  set_time_limit(3m)
  var world = World.first()
  layout = Layout.first()
  if is_busy { world.demand = 80 }
  for _ in 0..600 + Int(minutes) * 29 { world.tick(layout) }
  expect_to_fly_as_foreseen(world.tower)
}

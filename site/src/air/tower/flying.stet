// Flying the plan, a second at a time. Whole laps use up most of a wait, and a longer path through
// the fan uses up the rest.
part of tower

// Moves on by one second. The line's clock moves last, so the flights agree with it throughout.
pub fn Tower.tick(edit self, wind: Wind) {
  claim @line.now == old @line.now + 1 and keeps_everyone(old self, self)

  // An aircraft touches down in the second of its slot, and in no other.
  claim every slot in old @line.slots {
    flight = @flights[slot.arrival.ticket]
    if slot.lands_at == @line.now {
      flight.leg.stage == :landed and flight.leg.starts_at == @line.now
    } else {
      flight.leg.stage != :landed and @line.slots.has(slot)
    }
  }

  // An aircraft flies just the laps that its card gives.
  claim every slot in old @line.slots {
    flies_its_laps(
      (old @flights)[slot.arrival.ticket],
      @flights[slot.arrival.ticket],
      slot.lands_at,
    )
  }

  // A lap that's owed can only be paid off by flying it.
  claim every ticket, was in old @flights {
    if @flights.get(ticket) is some(flight) { pays_only_by_lapping(was, flight) }
  }

  // A call stands until its aircraft is cleared.
  claim ends_call_only_by_clearing(old self, self)

  // Time passing changes neither the runway that's in use nor anybody's own.
  claim identical(@approach, old @approach)
  claim every slot in old @line.slots {
    identical(@flights[slot.arrival.ticket].approach, (old @flights)[slot.arrival.ticket].approach)
  }

  second = @line.now + 1
  ending = @flights.filter((_, flight) => flight.leg.ends_at == second).keys()
  for k, ticket in ending {
    // Ending a leg moves nobody's slot.
    invariant @line.now == old @line.now and @line.slots == old @line.slots
    invariant every other, was in old @flights {
      was.leg.stage == :landed
        or (@flights.get(other) is some(flight)
          and identical(flight, Flight { ..was, leg: flight.leg, laps_owed: flight.laps_owed }))
    }

    invariant every other, was in old @flights {
      if @flights.get(other) is some(flight) { pays_only_by_lapping(was, flight) }
    }

    invariant every later in ending[k..] { @flights.get(later)?.leg.ends_at == second }
    invariant every later in ending[k..] {
      identical(@flights.get(later), (old @flights).get(later))
    }

    invariant every other, flight in @flights {
      flight.leg.ends_at > second or flight.leg.stage == :on_final or ending[k..].has(other)
    }

    @end_leg(ticket, wind)
  }

  // The only leg that can still end in this second is the final approach of the first in line.
  prove every ticket, flight in @flights {
    flight.leg.ends_at > second
      or (@line.slots.first()?.arrival.ticket == ticket and @line.slots.first()?.lands_at == second)
  }

  spec line_before = @line
  spec flights_before = @flights
  if @line.tick() is some(slot) {
    @savings.note_landing(slot.arrival.weight)
    edit flight = @flights[slot.arrival.ticket]
    @waits.note_landing(flight.wait_until(second))
    flight.leg = Leg.rolling(flight.approach, second)
    @log = proof_only(@log + [touchdown_of(flight)])

    // Everyone else has moved up a place, and will land as before.
    proof {
      prove every place, behind in @line.slots {
        ticket = behind.arrival.ticket
        behind == line_before.slots[place + 1]
          and identical(@flights.get(ticket), flights_before.get(ticket))
      }

      prove every place in 0..@line.slots.size {
        keeps_pause(
          foreseen(flights_before, line_before.slots[0]),
          foreseen(flights_before, line_before.slots[place + 1]),
        )
      }

      prove every place in 0..@line.slots.size {
        identical(
          foreseen(@flights, @line.slots[place]),
          foreseen(flights_before, line_before.slots[place + 1]),
        )
      }
    }
  }
}

// Sends an aircraft on from a leg that ends in the coming second.
fn Tower.end_leg(edit self, ticket: Int, wind: Wind) {
  proved require @flights.get(ticket)?.leg.ends_at == @line.now + 1
  claim @line.now == old @line.now and @line.slots == old @line.slots
  spec was = (old @flights)[ticket]
  claim was.leg.stage == :landed
    or (@flights.get(ticket) is some(flight)
      and identical(flight, Flight { ..was, leg: flight.leg, laps_owed: flight.laps_owed }))
  claim if @flights.get(ticket) is some(flight) { pays_only_by_lapping(was, flight) }
  claim if @flights.get(ticket) is some(flight) {
    flight.leg.ends_at > @line.now + 1 or flight.leg.stage == :on_final
  }

  claim every other: Int {
    other == ticket or identical(@flights.get(other), (old @flights).get(other))
  }

  claim ends_call_only_by_clearing(old self, self) and @line.cleared >= old @line.cleared
  claim every slot in @line.slots {
    slot.arrival.ticket != ticket
      or flies_its_laps((old @flights)[ticket], @flights[ticket], slot.lands_at)
  }

  flight = @flights[ticket]
  match flight.leg.stage {
    :inbound(_) | :holding(_) => @cross_fix(ticket, wind)
    :fanning => @flights[ticket].leg = Leg.on_final(flight.approach, flight.leg.ends_at)
    :on_final => {}  // It's the line that lands it.
    :landed => _ = @flights.swap_remove(ticket)
  }
}

// An aircraft goes round again if it owes a lap, or has a whole one to spare. Otherwise it leaves
// for the runway, and from then on its slot can't move.
fn Tower.cross_fix(edit self, ticket: Int, wind: Wind) {
  proved require @flights.get(ticket) is some(flight) and flight.leg.stage.level() is not none
  claim ends_call_only_by_clearing(old self, self) and @line.cleared >= old @line.cleared
  claim every slot in @line.slots {
    slot.arrival.ticket != ticket
      or flies_its_laps((old @flights)[ticket], @flights[ticket], slot.lands_at)
  }

  flight = @flights[ticket]
  place = @place_of(ticket) else panic("every aircraft in the air is in the line")
  (second, lands_at) = (flight.leg.ends_at, @line.slots[place].lands_at)
  if flight.laps_before(lands_at) > 0 {
    level = @stacks.descend(ticket)
    @flights[ticket].begin_lap(level, stray(edit @rng, wind))
    proof lap_is_counted((old @flights)[ticket], @flights[ticket], lands_at)
  } else {
    @line.clear_through(place)
    if @call is some(call) and not @line.is_open(call.ticket) { @call = none }
    @stacks.release(ticket)
    @flights[ticket].leg = Leg.fanning(flight.hold, flight.approach, lands_at, second)
    prove flies_its_laps((old @flights)[ticket], @flights[ticket], lands_at)
  }

  // Nobody has been given a level who didn't have one.
  prove every other, _ in @stacks.berths { (old @stacks).berths.has(other) }
}

fn stray(edit rng: random.Rng, wind: Wind) -> Vec2 {
  (x, y) = rng.normal32_pair()
  wind.drift() * 0.5 + vec2(x, y) * 0.22
}

// The tower flies each aircraft to the slot that the line gives it. This file has what it keeps,
// and the rules that always hold of that. Each of its jobs has a part, in tower/.
import random
import shading { Vec2, vec2 }
import ../rules/line { Arrival, Line, Slot }
import ../rules/savings { Savings }
import ../rules/sequencer
import ../rules/stacks { Berth, Level, Stacks }
import ../rules/waits { Waits }
import ../rules/wake { Weight }
import ./flight { Flight, Leg }
import ./hold { Hold }
import ./logbook {
  Touchdown, is_same_runway, keeps_gaps, keeps_pause, keeps_pauses, keeps_places, pause_between,
  touchdown_of,
}
import ./path { Path }
import ./runway { Approach, Runway, final_seconds }
import ./wind { Wind }

part tower/planning, tower/flying, tower/calls, tower/laps, tower/questions, tower/terms

// `flights` is keyed by ticket. `log` has every touchdown that there has been.
pub type Tower {
  pub readonly line: Line = Line(),
  pub readonly stacks: Stacks = Stacks(),
  pub readonly flights: Map<Int, Flight> = Map(),
  pub readonly approach: Approach,
  pub readonly is_reordering: Bool = true,
  pub readonly call: Call? = none,
  pub readonly savings: Savings = Savings(),
  pub readonly waits: Waits = Waits(),
  rng: random.Rng = random.new(1),
  log: ProofOnly<List<Touchdown>> = proof_only([]),
}
  // Every aircraft that's on the ground is in the log, and the log keeps the rules.
  claim every _, flight in @flights {
    flight.leg.stage != :landed or any entry in @log { identical(entry, touchdown_of(flight)) }
  }
  claim keeps_gaps(@log) and keeps_places(@log) and keeps_pauses(@log)
  // The log and the line agree on who has landed, and no leg has run out.
  claim @log.size == @line.landings and is_same_landing(@log.last(), @line.latest)
  claim every ticket, flight in @flights {
    flight.ticket == ticket < @line.next_ticket() and flight.leg.ends_at > @line.now
  }
  // Each slot has an aircraft that's flying to it, and each aircraft in the air has a slot.
  claim every place, slot in @line.slots {
    @flights.get(slot.arrival.ticket) is some(flight)
      and flies_to(flight, slot, place < @line.cleared)
  }
  claim every slot in @line.slots { can_make(@flights[slot.arrival.ticket], slot.lands_at) }
  claim every ticket, flight in @flights {
    flight.leg.stage == :landed or any slot in @line.slots { slot.arrival.ticket == ticket }
  }
  // Nobody is cleared until they, or someone behind them, has left a loop.
  claim @line.cleared == 0
    or (@flights.get(@line.slots[@line.cleared - 1].arrival.ticket) is some(flight)
      and flight.leg.stage.level() is none)
  // Everyone who has yet to be cleared is bound for the runway that's in use.
  claim every place, slot in @line.slots {
    place < @line.cleared or identical(@flights.get(slot.arrival.ticket)?.approach, @approach)
  }
  // Each slot keeps the pause after everyone who is ahead of it, or has landed.
  claim every place, slot in @line.slots {
    every ahead in 0..place {
      keeps_pause(foreseen(@flights, @line.slots[ahead]), foreseen(@flights, slot))
    }
  }
  claim every entry in @log { entry.second <= @line.now }
  claim every entry in @log {
    every slot in @line.slots { keeps_pause(entry, foreseen(@flights, slot)) }
  }
  // A call stands only while reordering is on, and its aircraft has yet to be cleared.
  claim if @call is some(call) { @is_reordering and is_open(@line, call.ticket) }
  // Nobody leaves their loop while they owe a lap, and nobody owes one unless they were given it.
  claim every _, flight in @flights {
    flight.laps_owed == 0 or (flight.leg.stage.level() is not none and flight.was_given_lap)
  }
  // No level is kept for an aircraft that has left its loop.
  claim every ticket, _ in @stacks.berths {
    @flights.get(ticket) is some(flight) and flight.leg.stage.level() is not none
  }
  // An aircraft joins its loop, and laps it, only on the level that it was given there.
  claim every ticket, flight in @flights {
    if flight.leg.stage.level() is some(level) {
      @stacks.berths.get(ticket) == Berth { footprint: flight.hold.footprint(), level }
    }
  }

// This doesn't mention the books: two aircraft never fly one level of loops that overlap.
pub proof fn levels_are_never_shared(tower: Tower, ticket: Int, other_ticket: Int) {
  require ticket != other_ticket and tower.flights.has(ticket) and tower.flights.has(other_ticket)

  spec one = tower.flights[ticket]
  spec other = tower.flights[other_ticket]
  claim if one.leg.stage.level() is some(level) and other.leg.stage.level() == level {
    not one.hold.footprint().overlaps(other.hold.footprint())
  }
}

// Nor does this mention a pause: two aircraft that are on final at once are a minute apart on the
// same one, or else on two that aren't close.
pub proof fn strings_never_meet(tower: Tower, ticket: Int, other_ticket: Int, second: Int) {
  require ticket != other_ticket and tower.flights.has(ticket) and tower.flights.has(other_ticket)

  spec one = tower.flights[ticket]
  spec other = tower.flights[other_ticket]
  claim if is_on_final_in(one, second) and is_on_final_in(other, second) {
    (one.leg.ends_at - other.leg.ends_at).abs() >= 60
      and (is_same_runway(one.approach, other.approach)
        or not one.approach.is_close_to(other.approach))
  }

  // Each is in the line, so the later one keeps its gap and its pause behind the earlier.
  if is_on_final_in(one, second) and is_on_final_in(other, second) {
    spec slots = tower.line.slots
    place = tower.place_of(ticket) else return
    other_place = tower.place_of(other_ticket) else return
    prove slots[place].lands_at == one.leg.ends_at
      and slots[other_place].lands_at == other.leg.ends_at
    spec (ahead, behind) = (min(place, other_place), max(place, other_place))
    prove slots[behind].lands_at - slots[ahead].lands_at >= 60
    prove keeps_pause(foreseen(tower.flights, slots[ahead]), foreseen(tower.flights, slots[behind]))
  }
}

pub fn Tower.new(approach: Approach) -> Tower { Tower { approach } }

// How many aircraft will land before this one, or none if it has landed.
pub fn Tower.place_of(self, ticket: Int) -> Size? {
  @line.slots.find_where(slot => slot.arrival.ticket == ticket)
}

// The words that the tower's claims use. None of this runs.
part of tower

// An aircraft that's in its loop will be back at the fix before it's due at the gate. One that has
// left is cleared, and will reach the runway in the very second of its slot.
spec fn flies_to(flight: Flight, slot: Slot, is_cleared: Bool) -> Bool {
  flight.weight == slot.arrival.weight and match flight.leg.stage {
    :inbound(_) | :holding(_) => flight.leg.ends_at + final_seconds < slot.lands_at
    :fanning => is_cleared and flight.leg.ends_at + final_seconds == slot.lands_at
    :on_final =>
      is_cleared and flight.leg.starts_at + final_seconds == flight.leg.ends_at == slot.lands_at
    :landed => false
  }
}

spec fn is_on_final_in(flight: Flight, second: Int) -> Bool {
  flight.leg.stage == :on_final and flight.leg.starts_at <= second < flight.leg.ends_at
}

// The touchdown that a slot will lead to.
spec fn foreseen(flights: Map<Int, Flight>, slot: Slot) -> Touchdown {
  require flights.has(slot.arrival.ticket)

  Touchdown { ..touchdown_of(flights[slot.arrival.ticket]), second: slot.lands_at }
}

spec fn is_same_landing(seen: Touchdown?, booked: Slot?) -> Bool {
  seen?.second == booked?.lands_at and seen?.weight == booked?.arrival.weight
}

// Nobody in the air has vanished, or changed their size or their loop.
spec fn keeps_everyone(before: Tower, after: Tower) -> Bool {
  every ticket, was in before.flights {
    was.leg.stage == :landed
      or (after.flights.get(ticket) is some(flight)
        and flight.weight == was.weight
        and identical(flight.hold, was.hold))
  }
}

// Nobody has left the leg that they're on, and those who are cleared keep their runway and time.
spec fn disturbs_nobody(before: Tower, after: Tower) -> Bool {
  cleared = before.line.cleared
  keeps_everyone(before, after)
    and (every ticket, was in before.flights { identical(after.flights.get(ticket)?.leg, was.leg) })
    and after.line.now == before.line.now
    and after.line.cleared == cleared
    and after.line.slots[..cleared] == before.line.slots[..cleared]
    and every slot in before.line.slots[..cleared] {
      identical(after.flights.get(slot.arrival.ticket), before.flights.get(slot.arrival.ticket))
    }
}

// Whoever lands on this approach from this second on has left the leader room for any changeover.
spec fn allows_changeover(
  flights: Map<Int, Flight>,
  leader: Slot,
  approach: Approach,
  second: Int,
) -> Bool {
  flights.get(leader.arrival.ticket) is some(flight)
    and (is_same_runway(flight.approach, approach)
      or second >= leader.lands_at + pause_between(flight.approach, approach))
}

// This is the very second in which the pause ends after someone who's cleared for another runway.
spec fn ends_a_changeover(tower: Tower, approach: Approach, second: Int) -> Bool {
  any slot in tower.line.slots[..tower.line.cleared] {
    tower.flights.get(slot.arrival.ticket) is some(flight)
      and flight.approach != approach
      and second == slot.lands_at + pause_between(flight.approach, approach)
  }
}

// This is what `Line.is_open` finds: the aircraft is in the line, and has yet to be cleared.
spec fn is_open(line: Line, ticket: Int) -> Bool {
  any place in line.cleared..line.slots.size { line.slots[place].arrival.ticket == ticket }
}

// It's open, and has the same weight in the line.
spec fn is_open_arrival(line: Line, arrival: Arrival) -> Bool {
  any place in line.cleared..line.slots.size {
    line.slots[place].arrival.ticket == arrival.ticket
      and line.slots[place].arrival.weight == arrival.weight
  }
}

// The aircraft is expected as soon as it could land, once the runway has opened.
spec fn is_due(flights: Map<Int, Flight>, arrival: Arrival, opens_at: Int) -> Bool {
  flights.get(arrival.ticket) is some(flight)
    and arrival.ready_at >= opens_at
    and arrival.ready_at > flight.leg.ends_at + final_seconds
    and if flight.ready_at() returns ready_at { arrival.ready_at == max(ready_at, opens_at) }
}

// Nobody is held back, but to the end of a pause after someone who's cleared for another runway.
spec fn holds_nobody_back(before: Tower, after: Tower) -> Bool {
  every place in after.line.cleared..after.line.slots.size {
    arrival = after.line.slots[place].arrival
    if after.flights[arrival.ticket].ready_at() returns ready_at {
      arrival.ready_at == ready_at or ends_a_changeover(before, after.approach, arrival.ready_at)
    }
  }
}

// Any call still stands, and its aircraft lands no later.
spec fn honors_call(before: Tower, after: Tower) -> Bool {
  after.call == before.call and every was in before.line.slots {
    was.arrival.ticket != before.call?.ticket or every slot in after.line.slots {
      slot.arrival.ticket != was.arrival.ticket or slot.lands_at <= was.lands_at
    }
  }
}

spec fn lands_sooner_by(before: Line, after: Line, ticket: Int, seconds: Int) -> Bool {
  every was in before.slots {
    was.arrival.ticket != ticket or every slot in after.slots {
      slot.arrival.ticket != ticket or slot.lands_at == was.lands_at - seconds
    }
  }
}

// The laps that were foreseen are those that still are, and the one that it has just begun, if it
// has.
spec fn flies_its_laps(before: Flight, after: Flight, lands_at: Int) -> Bool {
  if before.laps_before(lands_at) returns foreseen_laps
      and after.laps_before(lands_at) returns left {
    foreseen_laps == left + (if has_begun_lap(before, after) { 1 } else { 0 })
  }
}

spec fn has_begun_lap(before: Flight, after: Flight) -> Bool {
  after.leg.stage is :holding(_) and after.leg.ends_at != before.leg.ends_at
}

// It's marked as given a lap, and owes one more than its card gave. Its card now gives them all.
spec fn owes_one_more(before: Tower, after: Tower, ticket: Int) -> Bool {
  after.flights.get(ticket) is some(flight)
    and flight.was_given_lap
    and (every slot in before.line.slots {
      if slot.arrival.ticket == ticket
          and before.flights[ticket].laps_before(slot.lands_at) returns laps {
        flight.laps_owed == laps + 1
      }
    })
    and every slot in after.line.slots {
      if slot.arrival.ticket == ticket and flight.laps_before(slot.lands_at) returns laps {
        laps >= flight.laps_owed
      }
    }
}

// No lap has been given or taken back, except to the aircraft whose ticket is `but`.
spec fn keeps_laps_given(before: Tower, after: Tower, but: Int?) -> Bool {
  every ticket, was in before.flights {
    ticket == but
      or (after.flights.get(ticket) is some(flight)
        and flight.was_given_lap == was.was_given_lap
        and flight.laps_owed == was.laps_owed)
  }
}

spec fn pays_only_by_lapping(before: Flight, after: Flight) -> Bool {
  paid = if has_begun_lap(before, after) { min(before.laps_owed, 1) } else { 0 }
  after.was_given_lap == before.was_given_lap and after.laps_owed == before.laps_owed - paid
}

// An aircraft that's in its loop has time for the laps that it owes, and then the tightest arc.
spec fn can_make(flight: Flight, lands_at: Int) -> Bool {
  if flight.leg.stage.level() is not none and flight.ready_at() returns ready_at {
    ready_at <= lands_at
  }
}

spec fn ends_call_only_by_clearing(before: Tower, after: Tower) -> Bool {
  after.call == before.call
    or (after.call is none and before.call is some(call) and not is_open(after.line, call.ticket))
}

proof fn lap_is_counted(before: Flight, after: Flight, lands_at: Int) {
  require identical(after, Flight { ..before, leg: after.leg, laps_owed: after.laps_owed })
  require pays_only_by_lapping(before, after)
  require before.leg.stage.level() is not none and after.leg.stage is :holding(_)
  require after.leg.ends_at == before.leg.ends_at + before.hold.lap_seconds()
  require can_make(before, lands_at) and if before.laps_before(lands_at) returns laps { laps > 0 }
  claim flies_its_laps(before, after, lands_at)

  // A lap that it owed was already allowed for. Any other makes it ready a lap later.
  prove if before.ready_at() returns was_ready_at and after.ready_at() returns ready_at {
    ready_at == was_ready_at + (if before.laps_owed > 0 { 0 } else { before.hold.lap_seconds() })
  }
}

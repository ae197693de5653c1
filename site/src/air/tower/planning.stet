// Letting aircraft in, and planning when and where those who have yet to be cleared will land.
part of tower

// Lets an aircraft in, or returns false if its loop has no level to spare.
pub fn Tower.admit(edit self, weight: Weight, route: Path, hold: Hold, wind: Wind) -> Bool {
  claim result == any level: Level { not (old @stacks).is_taken(hold.footprint(), level) }
  claim disturbs_nobody(old self, self) and identical(@approach, old @approach)
  claim honors_call(old self, self) and keeps_laps_given(old self, self, but: none)
  claim @line.next_ticket() == (old @line).next_ticket() + (if result { 1 } else { 0 })
  claim if result {
    @flights.get((old @line).next_ticket()) is some(flight)
      and flight.weight == weight
      and identical(flight.hold, hold)
      and not flight.was_given_lap
  }

  (ticket, opens_at) = (@line.next_ticket(), @opens_at(@approach))
  if not @stacks.admit(ticket, hold.footprint()) { return false }
  leg = Leg.inbound(route, hold, @stacks.berths[ticket].level, stray(edit @rng, wind), @line.now)
  flight = Flight { ticket, weight, hold, joins_at: leg.ends_at, approach: @approach, leg }
  @line.join(weight, max(flight.ready_at(), opens_at))
  @savings.note_arrival(weight)
  @flights[ticket] = flight

  // The newcomer keeps the pause behind everyone in line, and nobody else's landing has changed.
  proof {
    last = (old @line).slots.size
    prove every place in 0..last {
      identical(
        foreseen(@flights, @line.slots[place]),
        foreseen(old @flights, (old @line).slots[place]),
      )
    }

    prove @line.slots[last].arrival.ticket == ticket and @line.slots[last].lands_at >= opens_at
    prove every place in 0..last {
      keeps_pause(foreseen(@flights, @line.slots[place]), foreseen(@flights, @line.slots[last]))
    }
  }

  @reconsider()
  true
}

// Aircraft that have been cleared still land on the old runway.
pub fn Tower.use_approach(edit self, approach: Approach) {
  claim disturbs_nobody(old self, self) and is_same_runway(@approach, approach)
  claim @call == old @call and (approach != old @approach or identical(self, old self))
  claim keeps_laps_given(old self, self, but: none)

  if approach != @approach { @replan(approach) }
}

pub fn Tower.set_reordering(edit self, is_reordering: Bool) {
  claim disturbs_nobody(old self, self) and identical(@approach, old @approach)
  claim if is_reordering { honors_call(old self, self) } else { @call is none }
  claim keeps_laps_given(old self, self, but: none)

  @is_reordering = is_reordering
  if not is_reordering { @call = none }
  @reconsider()
}

// Plans again for the runway that's in use. The old order is still allowed, so the best one can't
// be worse for a called aircraft.
fn Tower.reconsider(edit self) {
  claim disturbs_nobody(old self, self) and @line.next_ticket() == (old @line).next_ticket()
  claim identical(@approach, old @approach) and honors_call(old self, self)
  claim keeps_laps_given(old self, self, but: none)

  promised = @called_landing()
  @replan(@approach)
  if (promised, @called_landing()) is (some(before), some(after)) and after > before {
    panic("the sequencer proposed an order that delays a called aircraft")
  }
}

// Puts a runway in use, and plans again for everyone who has yet to be cleared.
fn Tower.replan(edit self, approach: Approach) {
  claim disturbs_nobody(old self, self) and @line.next_ticket() == (old @line).next_ticket()
  claim identical(@approach, approach) and @call == old @call
  claim keeps_laps_given(old self, self, but: none) and holds_nobody_back(old self, self)

  opens_at = @opens_at(approach)
  @approach = approach
  redirect(edit @flights, @line.open_arrivals(), approach)
  reschedule(edit @line, @flights, opens_at, @is_reordering, @call?.ticket)

  // Those who are cleared will land as before, and the others on this approach once it's open.
  proof {
    prove every place in 0..@line.cleared {
      ticket = (old @line).slots[place].arrival.ticket
      identical(@flights.get(ticket), (old @flights).get(ticket))
    }

    prove every place in 0..@line.cleared {
      slot = (old @line).slots[place]
      @line.slots[place] == slot
        and identical(foreseen(@flights, slot), foreseen(old @flights, slot))
    }

    prove every place in @line.cleared..@line.slots.size {
      slot = @line.slots[place]
      slot.lands_at >= opens_at and identical(@flights[slot.arrival.ticket].approach, approach)
    }
  }
}

// Sends these aircraft to an approach.
fn redirect(edit flights: Map<Int, Flight>, open: [Arrival], approach: Approach) {
  claim every ticket: Int { flights.has(ticket) == (old flights).has(ticket) }
  claim every ticket, before in old flights {
    is_sent = any arrival in open { arrival.ticket == ticket }
    identical(flights[ticket], if is_sent { Flight { ..before, approach } } else { before })
  }

  for k, arrival in open {
    invariant every ticket: Int { flights.has(ticket) == (old flights).has(ticket) }
    invariant every ticket, before in old flights {
      is_done = any done in open[..k] { done.ticket == ticket }
      identical(flights[ticket], if is_done { Flight { ..before, approach } } else { before })
    }

    flights[arrival.ticket].approach = approach
  }
}

// Gives new slots to those who have yet to be cleared, from `opens_at` on. This takes the line and
// not the tower, whose claims don't hold between a change to the flights and their new slots.
fn reschedule(
  edit line: Line,
  flights: Map<Int, Flight>,
  opens_at: Int,
  is_reordering: Bool,
  called: Int?,
) {
  claim line.now == old line.now and line.landings == old line.landings
  claim line.latest == old line.latest
  claim line.cleared == old line.cleared and line.slots.size == old line.slots.size
  claim line.slots[..line.cleared] == (old line.slots)[..line.cleared]
  claim every was in old line.slots {
    any slot in line.slots { slot.arrival.ticket == was.arrival.ticket }
  }

  claim every place in line.cleared..line.slots.size {
    arrival = line.slots[place].arrival
    is_open_arrival(old line, arrival) and is_due(flights, arrival, opens_at)
  }

  arrivals = line.open_arrivals().map(arrival => Arrival {
    ..arrival,
    ready_at: max(flights[arrival.ticket].ready_at(), opens_at),
  })

  plan = if is_reordering {
    sequencer.best_order(line, arrivals, called)
  } else {
    sequencer.first_come_order(arrivals)
  }

  if not line.replan(plan) {
    panic("the sequencer proposed an order that breaks the rules")
  }
}

// Those who have yet to be cleared wait for the changeover after everyone who's cleared for another
// runway. Those who have landed hold nobody up, since the final approach alone takes as long.
fn Tower.opens_at(self, approach: Approach) -> Int {
  claim every place in 0..@line.cleared {
    allows_changeover(@flights, @line.slots[place], approach, result)
  }

  claim result == @line.now or ends_a_changeover(self, approach, result)

  var second = @line.now
  for slot in @line.slots[..@line.cleared] {
    earlier = @flights[slot.arrival.ticket].approach
    if earlier == approach { continue }
    second = max(second, slot.lands_at + changeover_seconds(earlier, approach))
  }

  second
}

// The last on the old runway has time to roll out before the first lands on the new. If their
// finals are close, it has to land before that one even reaches its gate.
fn changeover_seconds(from: Approach, to: Approach) -> Int {
  claim result == pause_between(from, to)

  if from.is_close_to(to) { final_seconds } else { 200 }
}

// The tower flies each aircraft to the slot that the line gives it. Whole laps use up most of a
// wait, and a longer path through the fan uses up the rest.
import random
import shading { Vec2, vec2 }
import ../rules/line { Arrival, Line, Slot }
import ../rules/savings { Savings }
import ../rules/sequencer
import ../rules/stacks { Berth, Level, Stacks }
import ../rules/waits { Waits }
import ../rules/wake { Weight }
import ./flight { Flight, Leg }
import ./hold { Hold }
import ./logbook {
  Touchdown, is_same_runway, keeps_gaps, keeps_pause, keeps_pauses, keeps_places, pause_between,
  touchdown_of,
}
import ./path { Path }
import ./runway { Approach, Runway, final_seconds }
import ./wind { Wind }

part tower_terms

// `sooner` is how many seconds the call took off the aircraft's landing time, when it was made.
pub data Call { ticket: Int, sooner: Int }

// Why an aircraft can't be given one more lap. `delays_call` is for one that would hold up the
// called aircraft.
pub type LapRefusal = has_had_one | is_cleared | is_called | delays_call

// `flights` is keyed by ticket. `log` has every touchdown that there has been.
pub type Tower {
  pub readonly line: Line = Line(),
  pub readonly stacks: Stacks = Stacks(),
  pub readonly flights: Map<Int, Flight> = Map(),
  pub readonly approach: Approach,
  pub readonly is_reordering: Bool = true,
  pub readonly call: Call? = none,
  pub readonly savings: Savings = Savings(),
  pub readonly waits: Waits = Waits(),
  rng: random.Rng = random.new(1),
  log: ProofOnly<List<Touchdown>> = proof_only([]),
}
  // Every aircraft that's on the ground is in the log, and the log keeps the rules.
  claim every _, flight in @flights {
    flight.leg.stage != :landed or any entry in @log { identical(entry, touchdown_of(flight)) }
  }
  claim keeps_gaps(@log) and keeps_places(@log) and keeps_pauses(@log)
  // The log and the line agree on who has landed, and no leg has run out.
  claim @log.size == @line.landings and is_same_landing(@log.last(), @line.latest)
  claim every ticket, flight in @flights {
    flight.ticket == ticket < @line.next_ticket() and flight.leg.ends_at > @line.now
  }
  // Each slot has an aircraft that's flying to it, and each aircraft in the air has a slot.
  claim every place, slot in @line.slots {
    @flights.get(slot.arrival.ticket) is some(flight)
      and flies_to(flight, slot, place < @line.cleared)
  }
  claim every slot in @line.slots { can_make(@flights[slot.arrival.ticket], slot.lands_at) }
  claim every ticket, flight in @flights {
    flight.leg.stage == :landed or any slot in @line.slots { slot.arrival.ticket == ticket }
  }
  // Nobody is cleared until they, or someone behind them, has left a loop.
  claim @line.cleared == 0
    or (@flights.get(@line.slots[@line.cleared - 1].arrival.ticket) is some(flight)
      and flight.leg.stage.level() is none)
  // Everyone who has yet to be cleared is bound for the runway that's in use.
  claim every place, slot in @line.slots {
    place < @line.cleared or identical(@flights.get(slot.arrival.ticket)?.approach, @approach)
  }
  // Each slot keeps the pause after everyone who is ahead of it, or has landed.
  claim every place, slot in @line.slots {
    every ahead in 0..place {
      keeps_pause(foreseen(@flights, @line.slots[ahead]), foreseen(@flights, slot))
    }
  }
  claim every entry in @log { entry.second <= @line.now }
  claim every entry in @log {
    every slot in @line.slots { keeps_pause(entry, foreseen(@flights, slot)) }
  }
  // A call stands only while reordering is on, and its aircraft has yet to be cleared.
  claim if @call is some(call) { @is_reordering and is_open_ticket(@line, call.ticket) }
  // Nobody leaves their loop while they owe a lap, and nobody owes one unless they were given it.
  claim every _, flight in @flights {
    flight.laps_owed == 0 or (flight.leg.stage.level() is not none and flight.was_given_lap)
  }
  // No level is kept for an aircraft that has left its loop.
  claim every ticket, _ in @stacks.berths {
    @flights.get(ticket) is some(flight) and flight.leg.stage.level() is not none
  }
  // An aircraft joins its loop, and laps it, only on the level that it was given there.
  claim every ticket, flight in @flights {
    if flight.leg.stage.level() is some(level) {
      @stacks.berths.get(ticket) == Berth { footprint: flight.hold.footprint(), level }
    }
  }

// This doesn't mention the books: two aircraft never fly one level of loops that overlap.
pub proof fn levels_are_never_shared(tower: Tower, ticket: Int, other_ticket: Int) {
  require ticket != other_ticket and tower.flights.has(ticket) and tower.flights.has(other_ticket)

  spec one = tower.flights[ticket]
  spec other = tower.flights[other_ticket]
  claim if one.leg.stage.level() is some(level) and other.leg.stage.level() == level {
    not one.hold.footprint().overlaps(other.hold.footprint())
  }
}

// Nor does this mention a pause: two aircraft that are on final at once are a minute apart on the
// same one, or else on two that aren't close.
pub proof fn strings_never_meet(tower: Tower, ticket: Int, other_ticket: Int, second: Int) {
  require ticket != other_ticket and tower.flights.has(ticket) and tower.flights.has(other_ticket)

  spec one = tower.flights[ticket]
  spec other = tower.flights[other_ticket]
  claim if is_on_final_in(one, second) and is_on_final_in(other, second) {
    (one.leg.ends_at - other.leg.ends_at).abs() >= 60
      and (is_same_runway(one.approach, other.approach)
        or not one.approach.is_close_to(other.approach))
  }

  // Each is in the line, so the later one keeps its gap and its pause behind the earlier.
  if is_on_final_in(one, second) and is_on_final_in(other, second) {
    spec slots = tower.line.slots
    place = tower.place_of(ticket) else return
    other_place = tower.place_of(other_ticket) else return
    prove slots[place].lands_at == one.leg.ends_at
      and slots[other_place].lands_at == other.leg.ends_at
    spec (ahead, behind) = (min(place, other_place), max(place, other_place))
    prove slots[behind].lands_at - slots[ahead].lands_at >= 60
    prove keeps_pause(foreseen(tower.flights, slots[ahead]), foreseen(tower.flights, slots[behind]))
  }
}

pub fn Tower.new(approach: Approach) -> Tower { Tower { approach } }

// Lets an aircraft in, or returns false if its loop has no level to spare.
pub fn Tower.admit(edit self, weight: Weight, route: Path, hold: Hold, wind: Wind) -> Bool {
  claim result == any level: Level { not (old @stacks).is_taken(hold.footprint(), level) }
  claim disturbs_nobody(old self, self) and identical(@approach, old @approach)
  claim honors_call(old self, self) and keeps_laps_given(old self, self, but: none)
  claim @line.next_ticket() == (old @line).next_ticket() + (if result { 1 } else { 0 })
  claim if result {
    @flights.get((old @line).next_ticket()) is some(flight)
      and flight.weight == weight
      and identical(flight.hold, hold)
      and not flight.was_given_lap
  }

  (ticket, opens_at) = (@line.next_ticket(), @opens_at(@approach))
  if not @stacks.admit(ticket, hold.footprint()) { return false }
  leg = Leg.inbound(route, hold, @stacks.berths[ticket].level, stray(edit @rng, wind), @line.now)
  flight = Flight { ticket, weight, hold, joins_at: leg.ends_at, approach: @approach, leg }
  @line.join(weight, max(flight.ready_at(), opens_at))
  @savings.note_arrival(weight)
  @flights[ticket] = flight

  // The newcomer keeps the pause behind everyone in line, and nobody else's landing has changed.
  proof {
    last = (old @line).slots.size
    prove every place in 0..last {
      identical(
        foreseen(@flights, @line.slots[place]),
        foreseen(old @flights, (old @line).slots[place]),
      )
    }

    prove @line.slots[last].arrival.ticket == ticket and @line.slots[last].lands_at >= opens_at
    prove every place in 0..last {
      keeps_pause(foreseen(@flights, @line.slots[place]), foreseen(@flights, @line.slots[last]))
    }
  }

  @reconsider()
  true
}

// Aircraft that have been cleared still land on the old runway.
pub fn Tower.use_approach(edit self, approach: Approach) {
  claim disturbs_nobody(old self, self) and is_same_runway(@approach, approach)
  claim @call == old @call and (approach != old @approach or identical(self, old self))
  claim keeps_laps_given(old self, self, but: none)

  if approach != @approach { @replan(approach) }
}

pub fn Tower.set_reordering(edit self, is_reordering: Bool) {
  claim disturbs_nobody(old self, self) and identical(@approach, old @approach)
  claim if is_reordering { honors_call(old self, self) } else { @call is none }
  claim keeps_laps_given(old self, self, but: none)

  @is_reordering = is_reordering
  if not is_reordering { @call = none }
  @reconsider()
}

// Lands an aircraft as soon as any order can, and withdraws any other call. This returns false, and
// changes nothing, if it can't be called.
pub fn Tower.call_in(edit self, ticket: Int) -> Bool {
  claim result == (old @is_reordering and is_open_ticket(old @line, ticket))
  claim disturbs_nobody(old self, self) and identical(@approach, old @approach)
  claim keeps_laps_given(old self, self, but: none)
  claim if not result { identical(self, old self) }
  claim if result {
    @call is some(call)
      and call.ticket == ticket
      and call.sooner >= 0
      and lands_sooner_by(old @line, @line, ticket, call.sooner)
  }

  if not @is_reordering or not @line.is_open(ticket) { return false }
  before = @line.lands_at(ticket)
  @call = Call { ticket, sooner: 0 }
  @reconsider()
  @call = Call { ticket, sooner: before - @line.lands_at(ticket) }
  true
}

pub fn Tower.withdraw_call(edit self) {
  claim disturbs_nobody(old self, self) and identical(@approach, old @approach)
  claim @call is none and (old @call is not none or identical(self, old self))
  claim keeps_laps_given(old self, self, but: none)

  if @call.take() is not none { @reconsider() }
}

// Has an aircraft begin at least one lap more than it was going to. This returns false, and changes
// nothing, if it can't be given one.
pub fn Tower.give_lap(edit self, ticket: Int) -> Bool {
  spec may_have_one = is_open_ticket(old @line, ticket) and not (old @flights)[ticket].was_given_lap
  claim if old @call is none { result == may_have_one } else { may_have_one or not result }
  claim if (old self).lap_refusal(ticket) returns refusal { result == (refusal is none) }
  claim disturbs_nobody(old self, self) and identical(@approach, old @approach)
  claim honors_call(old self, self) and keeps_laps_given(old self, self, but: ticket)
  claim if result { owes_one_more(old self, self, ticket) } else { identical(self, old self) }

  if @lap_refusal(ticket) is not none { return false }
  self = @with_lap(ticket)
  true
}

// A called aircraft never lands later, so a lap is refused if even the best order would delay one.
pub fn Tower.lap_refusal(self, ticket: Int) -> LapRefusal? {
  if @flights.get(ticket)?.was_given_lap == true { return :has_had_one }
  if not @line.is_open(ticket) { return :is_cleared }
  called = try @call?.ticket
  if called == ticket { return :is_called }
  if @with_lap(ticket).line.lands_at(called) > @line.lands_at(called) { return :delays_call }
  none
}

// The tower as it would be if this aircraft were given a lap.
fn Tower.with_lap(self, ticket: Int) -> Tower {
  proved require is_open_ticket(@line, ticket)
  claim disturbs_nobody(self, result) and identical(result.approach, @approach)
  claim result.call == @call and keeps_laps_given(self, result, but: ticket)
  claim owes_one_more(self, result, ticket)

  var next = copy self
  next.replan(@approach, given_lap: ticket)
  next
}

// Plans again for the runway that's in use. The old order is still allowed, so the best one can't
// be worse for a called aircraft.
fn Tower.reconsider(edit self) {
  claim disturbs_nobody(old self, self) and @line.next_ticket() == (old @line).next_ticket()
  claim identical(@approach, old @approach) and honors_call(old self, self)
  claim keeps_laps_given(old self, self, but: none)

  promised = @called_landing()
  @replan(@approach)
  if (promised, @called_landing()) is (some(before), some(after)) and after > before {
    panic("the sequencer proposed an order that delays a called aircraft")
  }
}

fn Tower.called_landing(self) -> Int? { @line.lands_at(try @call?.ticket) }

// `given_lap` is the ticket of an aircraft that gets one more lap in the new plan.
fn Tower.replan(edit self, approach: Approach, given_lap: Int? = none) {
  proved require if given_lap is some(ticket) { is_open_ticket(@line, ticket) }
  claim disturbs_nobody(old self, self) and @line.next_ticket() == (old @line).next_ticket()
  claim identical(@approach, approach) and @call == old @call
  claim keeps_laps_given(old self, self, but: given_lap)
  claim if given_lap is some(ticket) { owes_one_more(old self, self, ticket) }

  // Nobody is held back, but to the end of a pause after someone who's cleared for another runway.
  claim every place in @line.cleared..@line.slots.size {
    arrival = @line.slots[place].arrival
    if @flights[arrival.ticket].ready_at() returns ready_at {
      arrival.ready_at == ready_at or ends_a_changeover(old self, approach, arrival.ready_at)
    }
  }

  opens_at = @opens_at(approach)
  if given_lap is some(ticket) { @flights[ticket].give_lap(@line.lands_at(ticket)) }
  @approach = approach
  arrivals = redirect(edit @flights, @line.open_arrivals(), approach, opens_at)
  plan = if @is_reordering {
    sequencer.best_order(@line, arrivals, @call?.ticket)
  } else {
    sequencer.first_come_order(arrivals)
  }

  // The plan has only open aircraft, each of which can make its time, and the rest are untouched.
  proof {
    prove every arrival in arrivals { is_open(old @line, arrival) }
    prove every arrival in arrivals { is_due(@flights, arrival) }
    prove every arrival in plan { arrivals.has(arrival) }
    prove every arrival in plan { is_due(@flights, arrival) }
    prove every place in 0..@line.cleared { given_lap != @line.slots[place].arrival.ticket }
    prove every place in 0..@line.cleared {
      ticket = @line.slots[place].arrival.ticket
      identical(@flights.get(ticket), (old @flights).get(ticket))
    }

    prove every ticket, flight in @flights {
      (old @flights).get(ticket) is some(was)
        and identical(flight.leg, was.leg)
        and (flight.leg.stage.level() is not none or identical(flight, was))
    }
  }

  if not @line.replan(plan) {
    panic("the sequencer proposed an order that breaks the rules")
  }

  // So those who are cleared will land as before, and the others on this approach once it's open.
  proof {
    prove plan.size == @line.slots.size - @line.cleared
    prove every place in @line.cleared..@line.slots.size {
      @line.slots[place].arrival == plan[place - @line.cleared]
    }

    prove every place in @line.cleared..@line.slots.size {
      slot = @line.slots[place]
      is_due(@flights, slot.arrival)
        and slot.lands_at >= opens_at
        and identical(@flights[slot.arrival.ticket].approach, approach)
    }

    prove every place in 0..@line.cleared {
      slot = (old @line).slots[place]
      @line.slots[place] == slot
        and identical(foreseen(@flights, slot), foreseen(old @flights, slot))
    }
  }
}

// Sends these aircraft to an approach, and returns them with the times at which they could land.
fn redirect(
  edit flights: Map<Int, Flight>,
  open: [Arrival],
  approach: Approach,
  opens_at: Int,
) -> List<Arrival> {
  claim every ticket: Int { flights.has(ticket) == (old flights).has(ticket) }
  claim every ticket, before in old flights {
    is_sent = any arrival in open { arrival.ticket == ticket }
    identical(flights[ticket], if is_sent { Flight { ..before, approach } } else { before })
  }

  claim result.size == open.size
  claim every k, arrival in result {
    arrival.ticket == open[k].ticket
      and arrival.weight == open[k].weight
      and arrival.ready_at >= opens_at
      and arrival.ready_at > flights[arrival.ticket].leg.ends_at + final_seconds
  }

  claim every arrival in result {
    if flights[arrival.ticket].ready_at() returns ready_at {
      arrival.ready_at == max(ready_at, opens_at)
    }
  }

  for k, arrival in open {
    invariant every ticket: Int { flights.has(ticket) == (old flights).has(ticket) }
    invariant every ticket, before in old flights {
      is_done = any done in open[..k] { done.ticket == ticket }
      identical(flights[ticket], if is_done { Flight { ..before, approach } } else { before })
    }

    flights[arrival.ticket].approach = approach
  }

  open.map(arrival => Arrival {
    ..arrival,
    ready_at: max(flights[arrival.ticket].ready_at(), opens_at),
  })
}

// Those who have yet to be cleared wait for the changeover after everyone who's cleared for another
// runway. Those who have landed hold nobody up, since the final approach alone takes as long.
fn Tower.opens_at(self, approach: Approach) -> Int {
  claim every place in 0..@line.cleared {
    allows_changeover(@flights, @line.slots[place], approach, result)
  }

  claim result == @line.now or ends_a_changeover(self, approach, result)

  var second = @line.now
  for slot in @line.slots[..@line.cleared] {
    earlier = @flights[slot.arrival.ticket].approach
    if earlier == approach { continue }
    second = max(second, slot.lands_at + changeover_seconds(earlier, approach))
  }

  second
}

// The last on the old runway has time to roll out before the first lands on the new. If their
// finals are close, it has to land before that one even reaches its gate.
fn changeover_seconds(from: Approach, to: Approach) -> Int {
  claim result == pause_between(from, to)

  if from.is_close_to(to) { final_seconds } else { 200 }
}

// Moves on by one second. The line's clock moves last, so the flights agree with it throughout.
pub fn Tower.tick(edit self, wind: Wind) {
  claim @line.now == old @line.now + 1 and keeps_everyone(old self, self)

  // An aircraft touches down in the second of its slot, and in no other.
  claim every slot in old @line.slots {
    flight = @flights[slot.arrival.ticket]
    if slot.lands_at == @line.now {
      flight.leg.stage == :landed and flight.leg.starts_at == @line.now
    } else {
      flight.leg.stage != :landed and @line.slots.has(slot)
    }
  }

  // An aircraft flies just the laps that its card gives.
  claim every slot in old @line.slots {
    flies_its_laps(
      (old @flights)[slot.arrival.ticket],
      @flights[slot.arrival.ticket],
      slot.lands_at,
    )
  }

  // A lap that's owed can only be paid off by flying it.
  claim every ticket, was in old @flights {
    if @flights.get(ticket) is some(flight) { pays_only_by_lapping(was, flight) }
  }

  // A call stands until its aircraft is cleared.
  claim ends_call_only_by_clearing(old self, self)

  // Time passing changes neither the runway that's in use nor anybody's own.
  claim identical(@approach, old @approach)
  claim every slot in old @line.slots {
    identical(@flights[slot.arrival.ticket].approach, (old @flights)[slot.arrival.ticket].approach)
  }

  second = @line.now + 1
  ending = @flights.filter((_, flight) => flight.leg.ends_at == second).keys()
  for k, ticket in ending {
    // Ending a leg moves nobody's slot.
    invariant @line.now == old @line.now and @line.slots == old @line.slots
    invariant ends_call_only_by_clearing(old self, self)
    invariant every other, was in old @flights {
      was.leg.stage == :landed
        or (@flights.get(other) is some(flight)
          and identical(flight, Flight { ..was, leg: flight.leg, laps_owed: flight.laps_owed }))
    }

    invariant every other, was in old @flights {
      if @flights.get(other) is some(flight) { pays_only_by_lapping(was, flight) }
    }

    invariant every later in ending[k..] { @flights.get(later)?.leg.ends_at == second }
    invariant every later in ending[k..] {
      identical(@flights.get(later), (old @flights).get(later))
    }

    invariant every slot in @line.slots {
      flies_its_laps(
        (old @flights)[slot.arrival.ticket],
        @flights[slot.arrival.ticket],
        slot.lands_at,
      )
    }

    invariant every other, flight in @flights {
      flight.leg.ends_at > second or flight.leg.stage == :on_final or ending[k..].has(other)
    }

    @end_leg(ticket, wind)
  }

  // The only leg that can still end in this second is the final approach of the first in line.
  prove every ticket, flight in @flights {
    flight.leg.ends_at > second
      or (@line.slots.first()?.arrival.ticket == ticket and @line.slots.first()?.lands_at == second)
  }

  spec line_before = @line
  spec flights_before = @flights
  if @line.tick() is some(slot) {
    @savings.note_landing(slot.arrival.weight)
    edit flight = @flights[slot.arrival.ticket]
    @waits.note_landing(flight.wait_until(second))
    flight.leg = Leg.rolling(flight.approach, second)
    @log = proof_only(@log + [touchdown_of(flight)])

    // Everyone else has moved up a place, and will land as before.
    proof {
      prove every place, behind in @line.slots {
        ticket = behind.arrival.ticket
        behind == line_before.slots[place + 1]
          and identical(@flights.get(ticket), flights_before.get(ticket))
      }

      prove every place in 0..@line.slots.size {
        keeps_pause(
          foreseen(flights_before, line_before.slots[0]),
          foreseen(flights_before, line_before.slots[place + 1]),
        )
      }

      prove every place in 0..@line.slots.size {
        identical(
          foreseen(@flights, @line.slots[place]),
          foreseen(flights_before, line_before.slots[place + 1]),
        )
      }
    }
  }
}

// Sends an aircraft on from a leg that ends in the coming second.
fn Tower.end_leg(edit self, ticket: Int, wind: Wind) {
  proved require @flights.get(ticket)?.leg.ends_at == @line.now + 1
  claim @line.now == old @line.now and @line.slots == old @line.slots
  spec was = (old @flights)[ticket]
  claim was.leg.stage == :landed
    or (@flights.get(ticket) is some(flight)
      and identical(flight, Flight { ..was, leg: flight.leg, laps_owed: flight.laps_owed }))
  claim if @flights.get(ticket) is some(flight) { pays_only_by_lapping(was, flight) }
  claim if @flights.get(ticket) is some(flight) {
    flight.leg.ends_at > @line.now + 1 or flight.leg.stage == :on_final
  }

  claim every other: Int {
    other == ticket or identical(@flights.get(other), (old @flights).get(other))
  }

  claim ends_call_only_by_clearing(old self, self) and @line.cleared >= old @line.cleared
  claim every slot in @line.slots {
    slot.arrival.ticket != ticket
      or flies_its_laps((old @flights)[ticket], @flights[ticket], slot.lands_at)
  }

  flight = @flights[ticket]
  match flight.leg.stage {
    :inbound(_) | :holding(_) => @cross_fix(ticket, wind)
    :fanning => @flights[ticket].leg = Leg.on_final(flight.approach, flight.leg.ends_at)
    :on_final => {}  // It's the line that lands it.
    :landed => _ = @flights.swap_remove(ticket)
  }
}

// An aircraft goes round again if it owes a lap, or has a whole one to spare. Otherwise it leaves
// for the runway, and from then on its slot can't move.
fn Tower.cross_fix(edit self, ticket: Int, wind: Wind) {
  proved require @flights.get(ticket) is some(flight) and flight.leg.stage.level() is not none
  claim ends_call_only_by_clearing(old self, self) and @line.cleared >= old @line.cleared
  claim every slot in @line.slots {
    slot.arrival.ticket != ticket
      or flies_its_laps((old @flights)[ticket], @flights[ticket], slot.lands_at)
  }

  flight = @flights[ticket]
  place = @place_of(ticket) else panic("every aircraft in the air is in the line")
  (second, lands_at) = (flight.leg.ends_at, @line.slots[place].lands_at)
  if flight.laps_before(lands_at) > 0 {
    level = @stacks.descend(ticket)
    @flights[ticket].begin_lap(level, stray(edit @rng, wind))
    proof lap_is_counted((old @flights)[ticket], @flights[ticket], lands_at)
  } else {
    @line.clear_through(place)
    if @call is some(call) and not @line.is_open(call.ticket) { @call = none }
    @stacks.release(ticket)
    @flights[ticket].leg = Leg.fanning(flight.hold, flight.approach, lands_at, second)
    prove flies_its_laps((old @flights)[ticket], @flights[ticket], lands_at)
  }

  // Nobody has been given a level who didn't have one.
  prove every other, _ in @stacks.berths { (old @stacks).berths.has(other) }
}

// The approach that's in use, and any earlier ones that aircraft have yet to finish with.
pub fn Tower.live_approaches(self) -> List<Approach> {
  var approaches: List<Approach> = [@approach]
  for _, flight in @flights {
    if not approaches.has(flight.approach) { approaches.push(flight.approach) }
  }

  approaches
}

// Where those who are cleared will land, though the runways may since have been moved or erased.
pub fn Tower.cleared_runways(self) -> List<Runway> {
  @line.slots[..@line.cleared].map(slot => @flights[slot.arrival.ticket].approach.runway)
}

// The minutes, rounded up, until the last landing on any runway but the one that's in use.
pub fn Tower.minutes_changing_over(self) -> Int? {
  spec elsewhere = @line.slots.filter(slot => @flights[slot.arrival.ticket].approach != @approach)
  claim (result is none) == elsewhere.is_empty()
  claim if result is some(minutes) {
    (every slot in elsewhere { slot.lands_at <= @line.now + minutes * 60 })
      and any slot in elsewhere { slot.lands_at > @line.now + (minutes - 1) * 60 }
  }

  leaving = @line.slots.filter(slot => @flights[slot.arrival.ticket].approach != @approach)
  last = try leaving.max_by(slot => slot.lands_at)
  (last.lands_at - @line.now).ceil_div(60)
}

// The ticket of the nearest aircraft in the air, if any is within this many miles of a place.
pub fn Tower.nearest_to(self, place: Vec2, miles: F32, time: F64) -> Int? {
  distances = @line.slots.map(slot => {
    (slot.arrival.ticket, (@flights[slot.arrival.ticket].leg.pose_at(time).at - place).length())
  })

  (ticket, nearest) = try distances.min_by(((_, distance)) => distance)
  if nearest <= miles { ticket } else { none }
}

// How many aircraft will land before this one, or none if it has landed.
pub fn Tower.place_of(self, ticket: Int) -> Size? {
  @line.slots.find_where(slot => slot.arrival.ticket == ticket)
}

fn stray(edit rng: random.Rng, wind: Wind) -> Vec2 {
  (x, y) = rng.normal32_pair()
  wind.drift() * 0.5 + vec2(x, y) * 0.22
}

// The tower flies each aircraft to the slot that the line gives it. Whole laps use up most of a
// wait, and a longer path through the fan uses up the rest.
import random
import shading { Vec2, vec2 }
import ../rules/line { Arrival, Line }
import ../rules/savings { Savings }
import ../rules/sequencer
import ../rules/stacks { Berth, Stacks }
import ../rules/wake { Weight }
import ./flight { Flight, Leg }
import ./hold { Hold }
import ./path { Path }
import ./runway { Approach }
import ./wind { Wind }

// After a change of runway, nobody lands for this long, so that the two strings don't meet.
const changeover_seconds = 200

// `flights` is keyed by ticket.
pub type Tower {
  pub readonly line: Line = Line(),
  pub readonly stacks: Stacks = Stacks(),
  pub readonly flights: Map<Int, Flight> = Map(),
  pub readonly approach: Approach,
  pub readonly is_reordering: Bool = true,
  pub readonly savings: Savings = Savings(),
  rng: random.Rng = random.new(1),
}
  claim every ticket, flight in @flights { flight.ticket == ticket }
  // An aircraft joins its loop, and laps it, only on the level that it was given there.
  claim every ticket, flight in @flights {
    if flight.leg.stage.level() is some(level) {
      @stacks.berths.get(ticket) == Berth { core: flight.hold.core(), level }
    }
  }

// This doesn't mention the books: two aircraft never fly one level of loops that overlap.
pub proof fn levels_are_never_shared(tower: Tower, ticket: Int, other_ticket: Int) {
  require ticket != other_ticket and tower.flights.has(ticket) and tower.flights.has(other_ticket)

  spec one = tower.flights[ticket]
  spec other = tower.flights[other_ticket]
  claim if one.leg.stage.level() is some(level) and other.leg.stage.level() == level {
    not one.hold.core().overlaps(other.hold.core())
  }
}

pub fn Tower.new(approach: Approach) -> Tower { Tower { approach } }

// Lets an aircraft in, or returns false if its loop has no level to spare.
pub fn Tower.admit(edit self, weight: Weight, route: Path, hold: Hold, wind: Wind) -> Bool {
  ticket = @line.next_ticket()
  if not @stacks.admit(ticket, hold.core()) { return false }
  leg = Leg.inbound(route, hold, @stacks.berths[ticket].level, stray(edit @rng, wind), @line.now)
  flight = Flight { ticket, weight, hold, approach: @approach, leg }
  @line.join(weight, flight.ready_at())
  @savings.note_arrival(weight)
  @flights[ticket] = flight
  @replan()
  true
}

// Aircraft that have been cleared still land on the old runway.
pub fn Tower.use_approach(edit self, approach: Approach) {
  if approach == @approach { return }
  @approach = approach
  @replan()
}

pub fn Tower.set_reordering(edit self, is_reordering: Bool) {
  @is_reordering = is_reordering
  @replan()
}

fn Tower.replan(edit self) {
  opens_at = @opens_at()
  var arrivals = @line.open_arrivals()
  for edit arrival in arrivals {
    edit flight = @flights[arrival.ticket]
    flight.approach = @approach
    arrival.ready_at = max(flight.ready_at(), opens_at)
  }

  plan = if @is_reordering {
    sequencer.best_order(@line, arrivals)
  } else {
    sequencer.first_come_order(arrivals)
  }

  if not @line.replan(plan) {
    panic("the sequencer proposed an order that breaks the rules")
  }
}

// Those who have yet to be cleared wait for the changeover, if the last one who has been is bound
// for another runway. If nobody has been, the final approach alone takes longer than that.
fn Tower.opens_at(self) -> Int {
  last = @line.slots[..@line.cleared].last() else return 0
  if @flights[last.arrival.ticket].approach == @approach { return 0 }
  last.lands_at + changeover_seconds
}

// Moves on by one second.
pub fn Tower.tick(edit self, wind: Wind) {
  if @line.tick() is some(slot) {
    @savings.note_landing(slot.arrival.weight)
    edit flight = @flights[slot.arrival.ticket]
    flight.leg = Leg.rolling(flight.approach, @line.now)
  }

  for ticket in @flights.filter((_, flight) => flight.leg.ends_at == @line.now).keys() {
    flight = @flights[ticket]
    match flight.leg.stage {
      :inbound(_) | :holding(_) => @cross_fix(ticket, wind)
      :fanning => @flights[ticket].leg = Leg.on_final(flight.approach, @line.now)
      :on_final => panic("an aircraft reached the runway outside its slot")
      :landed => _ = @flights.swap_remove(ticket)
    }
  }
}

// An aircraft goes round again if it has a whole lap to spare. Otherwise it leaves for the runway,
// and from then on its slot can't move.
fn Tower.cross_fix(edit self, ticket: Int, wind: Wind) {
  proved require @flights.get(ticket) is some(flight) and flight.leg.stage.level() is not none

  flight = @flights[ticket]
  place = @place_of(ticket) else panic("every aircraft in the air is in the line")
  lands_at = @line.slots[place].lands_at
  if lands_at - flight.ready_at() >= flight.hold.lap_seconds() {
    level = @stacks.descend(ticket)
    @flights[ticket].leg = Leg.lap(flight.hold, level, stray(edit @rng, wind), @line.now)
  } else {
    @line.clear_through(place)
    @stacks.release(ticket)
    @flights[ticket].leg = Leg.fanning(flight.hold, flight.approach, lands_at, @line.now)
  }
}

// The approach that's in use, and any earlier ones that aircraft have yet to finish with.
pub fn Tower.live_approaches(self) -> List<Approach> {
  var approaches: List<Approach> = [@approach]
  for _, flight in @flights {
    if not approaches.has(flight.approach) { approaches.push(flight.approach) }
  }

  approaches
}

// How many aircraft will land before this one, or none if it has landed.
pub fn Tower.place_of(self, ticket: Int) -> Size? {
  @line.slots.find_where(slot => slot.arrival.ticket == ticket)
}

fn stray(edit rng: random.Rng, wind: Wind) -> Vec2 {
  (x, y) = rng.normal32_pair()
  wind.drift() * 0.5 + vec2(x, y) * 0.22
}

// The one line in which every arrival waits to land. It keeps the clock, in whole seconds, and
// other modules can only change it through these methods, so its rules hold whatever they do.
import ./wake { Weight, gap }

pub const most_places_moved = 3

// Tickets are handed out from 0 in the order that aircraft come, so a ticket is also a first-come
// position. `ready_at` is the earliest second at which the aircraft could land.
pub data Arrival { ticket: Int, weight: Weight, ready_at: Int }

pub data Slot { arrival: Arrival, lands_at: Int }

// `slots` is in landing order. The first `cleared` of them have been promised their times, and the
// rest are still open to change. `latest` is the last of the `landings` that there have been.
pub type Line {
  pub readonly now: Int = 0,
  pub readonly slots: List<Slot> = [],
  pub readonly cleared: Size = 0,
  pub readonly landings: Size = 0,
  pub readonly latest: Slot? = none,
}
  claim @cleared <= @slots.size
  // Every landing keeps its gap from the one before.
  claim every i in 1..@slots.size { are_spaced(@slots[i - 1], @slots[i]) }
  claim if @latest is some(latest) and @slots.size > 0 { are_spaced(latest, @slots[0]) }
  // Nobody is more than three places from where they came.
  claim every i, slot in @slots { (slot.arrival.ticket - (@landings + i)).abs() <= 3 }
  // Nobody is due before they can get there, or at a time that has passed.
  claim every slot in @slots {
    slot.lands_at >= slot.arrival.ready_at and slot.lands_at > @now
  }
  // No two aircraft have the same ticket.
  claim every slot in @slots { slot.arrival.ticket < @landings + @slots.size }
  claim every j in 0..@slots.size {
    every i in 0..j { @slots[i].arrival.ticket != @slots[j].arrival.ticket }
  }

spec fn are_spaced(leader: Slot, follower: Slot) -> Bool {
  follower.lands_at - leader.lands_at >= gap(leader.arrival.weight, follower.arrival.weight)
}

spec fn is_on_its_gap(leader: Slot, follower: Slot) -> Bool {
  follower.lands_at - leader.lands_at == gap(leader.arrival.weight, follower.arrival.weight)
}

spec fn is_prompt(line: Line, place: Int) -> Bool {
  slot = line.slots[place]
  if slot.lands_at == max(slot.arrival.ready_at, line.now + 1) { return true }
  leader = line.leader_of(place) else return false
  slot.lands_at - leader.lands_at == gap(leader.arrival.weight, slot.arrival.weight)
}

pub fn Line.new() -> Line { Line {} }

// The earliest slot that an arrival can have behind a leader.
pub fn slot_behind(leader: Slot?, arrival: Arrival, now: Int) -> Slot {
  earliest = max(arrival.ready_at, now + 1)
  ahead = leader else return Slot { arrival, lands_at: earliest }
  Slot {
    arrival,
    lands_at: max(earliest, ahead.lands_at + gap(ahead.arrival.weight, arrival.weight)),
  }
}

// The aircraft that lands, or has landed, just before this place in the line.
pub fn Line.leader_of(self, place: Size) -> Slot? {
  require place <= @slots.size

  if place == 0 { @latest } else { @slots[place - 1] }
}

// The place at the head of this one's queue, where each lands exactly its gap behind the one
// before.
pub fn Line.head_of_queue(self, place: Size) -> Size {
  require place < @slots.size
  claim result <= place
    and every i in result + 1..=place { is_on_its_gap(@slots[i - 1], @slots[i]) }
  claim result == 0 or not is_on_its_gap(@slots[result - 1], @slots[result])

  for i in reverse 1..=place {
    (ahead, slot) = (@slots[i - 1], @slots[i])
    if slot.lands_at > ahead.lands_at + gap(ahead.arrival.weight, slot.arrival.weight) { return i }
  }

  0
}

// Whether the aircraft with this ticket is in the line, and has yet to be cleared.
pub fn Line.is_open(self, ticket: Int) -> Bool {
  claim result == any place in @cleared..@slots.size { @slots[place].arrival.ticket == ticket }

  @slots[@cleared..].any(slot => slot.arrival.ticket == ticket)
}

// This is for an aircraft that's in the line.
pub fn Line.lands_at(self, ticket: Int) -> Int {
  claim every slot in @slots { slot.arrival.ticket != ticket or slot.lands_at == result }

  found = @slots.first_where(slot => slot.arrival.ticket == ticket)
  found?.lands_at else panic("that aircraft isn't in the line")
}

pub fn Line.next_ticket(self) -> Int { @landings + @slots.size }

// Adds an aircraft at the back, with the next ticket.
pub fn Line.join(edit self, weight: Weight, ready_at: Int) {
  claim @slots.size == old @slots.size + 1 and @slots[..old @slots.size] == old @slots
  claim @slots.last()?.arrival
    == Arrival { ticket: old (@landings + @slots.size), weight, ready_at }
  claim identical(self, Line { ..old self, slots: @slots })

  arrival = Arrival { ticket: @next_ticket(), weight, ready_at }
  @slots.push(slot_behind(@leader_of(@slots.size), arrival, @now))
}

// Promises their times to the aircraft in this place, and to all that are ahead of it.
pub fn Line.clear_through(edit self, place: Size) {
  require place < @slots.size
  claim identical(self, Line { ..old self, cleared: max(old @cleared, place + 1) })

  @cleared = max(@cleared, place + 1)
}

// The aircraft that haven't been cleared, in landing order.
pub fn Line.open_arrivals(self) -> List<Arrival> { @slots[@cleared..].map(slot => slot.arrival) }

// Lands the open aircraft in the plan's order, each as early as it can. A plan may also change when
// they're ready. It's refused unless it has each of them once, within three places of its ticket.
pub fn Line.replan(edit self, plan: [Arrival]) -> Bool {
  claim result == old @allows(plan)
  claim if not result { identical(self, old self) }
  claim identical(self, Line { ..old self, slots: @slots }) and @slots.size == old @slots.size
  claim @slots[..@cleared] == (old @slots)[..@cleared]
  claim if result {
    every i, arrival in plan { @slots[@cleared + i].arrival == arrival }
  }

  // No runway time is thrown away: each one lands when it's ready, or just as its gap runs out.
  claim if result {
    every place in @cleared..@slots.size { is_prompt(self, place) }
  }

  // However the line is shuffled, nobody is dropped from it or taken for another size.
  claim every before in old @slots {
    any after in @slots { is_same(before.arrival, after.arrival) }
  }

  if not @allows(plan) { return false }
  var slots: List<Slot> = @slots[..@cleared]
  for arrival in plan {
    slots.push(slot_behind(slots.last() else @latest, arrival, @now))
  }

  @slots = slots
  true
}

fn Line.allows(self, plan: [Arrival]) -> Bool {
  open = @slots[@cleared..]
  if plan.size != open.size { return false }
  for i, arrival in plan {
    if (arrival.ticket - (@landings + @cleared + i)).abs() > most_places_moved { return false }
    if plan[..i].any(earlier => earlier.ticket == arrival.ticket) { return false }
  }

  plan.all(arrival => open.any(slot => is_same(slot.arrival, arrival)))
    and open.all(slot => plan.any(arrival => is_same(slot.arrival, arrival)))
}

fn is_same(a: Arrival, b: Arrival) -> Bool { a.ticket == b.ticket and a.weight == b.weight }

// Moves the clock on by a second, and returns the aircraft that lands in it, if any does.
pub fn Line.tick(edit self) -> Slot? {
  claim @now == old @now + 1
  claim (result is not none) == (any slot in old @slots { slot.lands_at == @now })
  claim if result is none { identical(self, Line { ..old self, now: @now }) }
  claim if result is some(landed) {
    landed.lands_at == @now
      and old @slots == [landed] + @slots
      and @latest == landed
      and @landings == old @landings + 1
      and @cleared == max(old @cleared - 1, 0)
  }

  // These are the two rules, for the landing itself.
  claim if result is some(landed) and old @latest is some(leader) { are_spaced(leader, landed) }
  claim if result is some(landed) { (landed.arrival.ticket - old @landings).abs() <= 3 }

  // This doesn't rely on the table of gaps: there's never more than one landing in a minute, and a
  // light aircraft never lands within three minutes of a heavy one that's just ahead of it.
  claim if result is some(landed) and old @latest is some(leader) {
    is_in_danger = leader.arrival.weight == :heavy and landed.arrival.weight == :light
    @now - leader.lands_at >= (if is_in_danger { 180 } else { 60 })
  }

  @now += 1
  if @slots.is_empty() or @slots[0].lands_at > @now { return none }
  landed = @slots.remove(0)
  @latest = landed
  @landings += 1
  @cleared = max(@cleared - 1, 0)
  landed
}

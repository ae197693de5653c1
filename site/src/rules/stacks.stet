// Who has which level of which holding loop. An aircraft is given a level before it enters the
// airspace, so it always has somewhere to wait, and keeps one until it leaves its loop for good.

pub const level_count = 8

// Level 0 is the lowest.
pub type Level = Int where 0 <= it < level_count

pub data Berth { hold_id: Int, level: Level }

// `berths` is keyed by ticket.
pub type Stacks { pub readonly berths: Map<Int, Berth> = Map() }
  // No level has two aircraft in it.
  claim every ticket, berth in @berths {
    every other, others_berth in @berths { ticket == other or berth != others_berth }
  }

pub fn Stacks.new() -> Stacks { Stacks {} }

pub fn Stacks.is_taken(self, hold_id: Int, level: Level) -> Bool {
  @berths.any((_, berth) => berth == Berth { hold_id, level })
}

pub fn Stacks.aircraft_in(self, hold_id: Int) -> Int {
  @berths.count((_, berth) => berth.hold_id == hold_id)
}

// Gives an aircraft the highest free level of a loop, or returns false if the loop is full.
pub fn Stacks.admit(edit self, ticket: Int, hold_id: Int) -> Bool {
  spec is_full = every level: Level {
    any _, berth in old @berths { berth.hold_id == hold_id and berth.level == level }
  }

  claim result == not is_full
  claim if result { @berths.get(ticket)?.hold_id == hold_id } else { identical(self, old self) }
  claim every other: Int {
    other == ticket or @berths.get(other) == (old @berths).get(other)
  }

  for level in reverse 0..level_count {
    if not @is_taken(hold_id, level) {
      @berths[ticket] = Berth { hold_id, level }
      return true
    }
  }

  false
}

// Moves an aircraft down to the lowest level of its loop that nobody else has, and returns that.
pub fn Stacks.descend(edit self, ticket: Int) -> Level {
  require @berths.has(ticket)
  spec before = (old @berths)[ticket]
  claim @berths.get(ticket) == Berth { hold_id: before.hold_id, level: result }
  claim result <= before.level and every lower in 0..result { @is_taken(before.hold_id, lower) }
  claim every other: Int {
    other == ticket or @berths.get(other) == (old @berths).get(other)
  }

  Berth { hold_id, level: present } = @berths[ticket]
  for level in 0..present {
    if not @is_taken(hold_id, level) {
      @berths[ticket] = Berth { hold_id, level }
      return level
    }
  }

  present
}

pub fn Stacks.release(edit self, ticket: Int) {
  claim not @berths.has(ticket)
  claim every other: Int {
    other == ticket or @berths.get(other) == (old @berths).get(other)
  }

  _ = @berths.swap_remove(ticket)
}

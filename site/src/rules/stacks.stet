// Who has which level of which holding loop. An aircraft is given a level before it enters the
// airspace, so it always has somewhere to wait, and keeps one until it leaves its loop for good.
import ./footprint { Footprint }

pub const level_count = 8

// Level 0 is the lowest.
pub type Level = Int where 0 <= it < level_count

pub data Berth { footprint: Footprint, level: Level }

// `berths` is keyed by ticket.
pub type Stacks { pub readonly berths: Map<Int, Berth> = Map() }
  // No level has two aircraft in it, whether of one loop or of two that overlap.
  claim every ticket, berth in @berths {
    every other, others_berth in @berths {
      ticket == other
        or berth.level != others_berth.level
        or not berth.footprint.overlaps(others_berth.footprint)
    }
  }

pub fn Stacks.new() -> Stacks { Stacks {} }

pub fn Stacks.is_taken(self, footprint: Footprint, level: Level) -> Bool {
  @berths.any((_, berth) => berth.level == level and berth.footprint.overlaps(footprint))
}

pub fn Stacks.levels_taken(self, footprint: Footprint) -> Int {
  var taken = 0
  for level in 0..level_count {
    if @is_taken(footprint, level) { taken += 1 }
  }

  taken
}

// Gives an aircraft the highest free level of a loop, or returns false if the loop is full.
pub fn Stacks.admit(edit self, ticket: Int, footprint: Footprint) -> Bool {
  spec is_full = every level: Level {
    any _, berth in old @berths { berth.footprint.overlaps(footprint) and berth.level == level }
  }

  claim result == not is_full
  claim if result { @berths.get(ticket)?.footprint == footprint } else { identical(self, old self) }
  claim every other: Int {
    other == ticket or @berths.get(other) == (old @berths).get(other)
  }

  for level in reverse 0..level_count {
    // The proof is much quicker with this.
    invariant every higher: Level { higher < level or @is_taken(footprint, higher) }

    if not @is_taken(footprint, level) {
      @berths[ticket] = Berth { footprint, level }
      return true
    }
  }

  false
}

// Moves an aircraft down to the lowest level of its loop that nobody else has, and returns that.
pub fn Stacks.descend(edit self, ticket: Int) -> Level {
  require @berths.has(ticket)
  spec before = (old @berths)[ticket]
  claim @berths.get(ticket) == Berth { footprint: before.footprint, level: result }
  claim result <= before.level and every lower in 0..result { @is_taken(before.footprint, lower) }
  claim every other: Int {
    other == ticket or @berths.get(other) == (old @berths).get(other)
  }

  Berth { footprint, level: present } = @berths[ticket]
  for level in 0..present {
    if not @is_taken(footprint, level) {
      @berths[ticket] = Berth { footprint, level }
      return level
    }
  }

  present
}

pub fn Stacks.release(edit self, ticket: Int) {
  claim not @berths.has(ticket)
  claim every other: Int {
    other == ticket or @berths.get(other) == (old @berths).get(other)
  }

  _ = @berths.swap_remove(ticket)
}

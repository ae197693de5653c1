// What the page and the picture ask about the tower. The tower itself needs none of these.
part of tower

// The approach that's in use, and any earlier ones that aircraft have yet to finish with.
pub fn Tower.live_approaches(self) -> List<Approach> {
  var approaches: List<Approach> = [@approach]
  for _, flight in @flights {
    if not approaches.has(flight.approach) { approaches.push(flight.approach) }
  }

  approaches
}

// Where those who are cleared will land, though the runways may since have been moved or erased.
pub fn Tower.cleared_runways(self) -> List<Runway> {
  @line.slots[..@line.cleared].map(slot => @flights[slot.arrival.ticket].approach.runway)
}

// The minutes, rounded up, until the last landing on any runway but the one that's in use.
pub fn Tower.minutes_changing_over(self) -> Int? {
  spec elsewhere = @line.slots.filter(slot => @flights[slot.arrival.ticket].approach != @approach)
  claim (result is none) == elsewhere.is_empty()
  claim if result is some(minutes) {
    (every slot in elsewhere { slot.lands_at <= @line.now + minutes * 60 })
      and any slot in elsewhere { slot.lands_at > @line.now + (minutes - 1) * 60 }
  }

  leaving = @line.slots.filter(slot => @flights[slot.arrival.ticket].approach != @approach)
  last = try leaving.max_by(slot => slot.lands_at)
  (last.lands_at - @line.now).ceil_div(60)
}

// The ticket of the nearest aircraft in the air, if any is within this many miles of a place.
pub fn Tower.nearest_to(self, place: Vec2, miles: F32, time: F64) -> Int? {
  distances = @line.slots.map(slot => {
    (slot.arrival.ticket, (@flights[slot.arrival.ticket].leg.pose_at(time).at - place).length())
  })

  (ticket, nearest) = try distances.min_by(((_, distance)) => distance)
  if nearest <= miles { ticket } else { none }
}

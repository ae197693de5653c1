// Which aircraft the viewer is following. This only looks at the world, and never changes it.
import ../air/flight { Flight }
import ../air/path { Path }
import ./details { Details, details_of }
import ./state

var chosen: Int? = none

// No ticket is used twice, so an aircraft is let go for good when it leaves the map.
pub live picked: Flight? = state.world.tower.flights.get(try @chosen)
pub live details: Details? = details_of(try @picked, state.world.tower)
live lands_at = @details?.lands_at

// Finding an arc is slow, so this reads only what changes with a new leg or a new plan.
pub live way_ahead: List<Path> = match (@picked, @lands_at) {
  (some(flight), some(second)) => flight.way_ahead(second)
  else => []
}

pub fn pick(ticket: Int) { @chosen = ticket }

pub fn let_go() { @chosen = none }

// Picks whoever is this many places behind. One that has landed counts as just ahead of the first.
pub fn step(places: Int) {
  place = match @picked {
    some(flight) => (state.world.tower.place_of(flight.ticket) else -1) + places
    none => 0
  }

  slots = state.world.tower.line.slots
  if 0 <= place < slots.size { pick(slots[place].arrival.ticket) }
}

// Helpers for tests that start from the opening world, some way into its evening.
import ../page/strips
import ./layout { Layout }
import ./watch { Notebook }
import ./world { World }

pub const hour = 3600

// A time on the world's clock, in seconds.
pub fn at(hours: Int, minutes: Int, seconds: Int) -> Int { hours * hour + minutes * 60 + seconds }

// The opening world after this many seconds with the wind held at 240, and the notes of a spotter
// who has watched it.
pub fn held_and_watched(seconds: Int, layout: Layout = Layout.first()) -> (World, Notebook) {
  var world = World.first(), notebook = Notebook {}
  world.wind.is_veering = false
  notebook.watch(edit world, layout, seconds)
  (world, notebook)
}

// This is for a test that has no more use for the spotter.
pub fn held_world(seconds: Int, layout: Layout = Layout.first()) -> World {
  held_and_watched(seconds, layout: layout).0
}

// Swings the wind over the opening airspace, as the dial does.
pub fn swing_wind(edit world: World, bearing: F32) {
  world.wind.bearing = bearing
  world.choose_runway(Layout.first())
}

pub fn end_of_line(world: World) -> Int? { world.tower.line.slots.last()?.lands_at }

// Tests name an aircraft as the page does, and this finds the ticket by which the tower knows it.
pub fn ticket_of(callsign: Str, world: World) -> Int {
  flights = world.tower.flights.values()
  found = flights.first_where(flight => strips.callsign(flight.ticket, flight.weight) == callsign)
  found?.ticket else panic("{callsign} isn't on the map")
}

pub fn landing_of(ticket: Int, world: World) -> Int { world.tower.line.lands_at(ticket) }

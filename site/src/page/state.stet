// The world as the page holds it, and the clock that runs it.
import ../air/runway { Runway }
import ../air/world { World }
import ../picture/exposure { Exposure }
import ./airspace

// `rate` is how many seconds pass in the world for each real one.
pub table Pace | rate: Int {
  slow         | 10
  normal       | 40
  fast         | 240
}

// A time-lapse slows down by this many of the world's seconds a second, in each real second.
const lapse_braking = 1200.0
const longest_lapse = 8 * 3600

pub var world = World.first()
pub var exposure = Exposure(World.first().tower)
pub var pace = Pace.normal
pub var is_paused = false

// The page opens with a time-lapse, in which the flower blooms.
var lapse_ends_at = longest_lapse

// The world moves in whole seconds, and the picture is this far toward the next.
var part_second = 0.0

// ## Time

pub fn time() -> F64 { F64(@world.now()) + @part_second }

pub fn advance(real_seconds: F64) {
  @world.choose_runway(airspace.layout)
  if @is_paused { return }
  @part_second += real_seconds * (F64(@pace.rate) + lapse_rate())
  while @part_second >= 1 {
    @part_second -= 1
    @world.tick(airspace.layout)
    @exposure.record(@world.tower)
  }
}

// The rate from which steady braking stops a time-lapse just at its end.
fn lapse_rate() -> F64 {
  (F64(max(@lapse_ends_at - @world.now(), 0)) * 2 * lapse_braking).sqrt()
}

pub fn skip_ahead(seconds: Int) {
  @lapse_ends_at = min(max(@lapse_ends_at, @world.now()) + seconds, @world.now() + longest_lapse)
  @is_paused = false
}

// This ends a time-lapse, where a pause only puts one off.
pub fn set_pace(next: Pace) {
  (@pace, @is_paused, @lapse_ends_at) = (next, false, @world.now())
}

pub fn toggle_pause() { @is_paused = not @is_paused }

pub fn clear_trails() { @exposure = Exposure(@world.tower) }

// ## The wind and the traffic

pub fn swing_wind(bearing: F32) {
  @world.wind.bearing = bearing
  @world.choose_runway(airspace.layout)
}

pub fn favor(runway: Runway) { @world.favor(runway.approaches()[0]) }

pub fn set_veering(is_veering: Bool) { @world.wind.is_veering = is_veering }

pub fn set_reordering(is_reordering: Bool) { @world.tower.set_reordering(is_reordering) }

pub fn set_demand(arrivals_an_hour: Int) { @world.demand = arrivals_an_hour }

// ## The card's buttons

// Each is disabled for an aircraft that the tower would refuse.
pub fn call_in(ticket: Int) { _ = @world.tower.call_in(ticket) }

pub fn withdraw_call() { @world.tower.withdraw_call() }

pub fn give_lap(ticket: Int) { _ = @world.tower.give_lap(ticket) }

// The world as the page holds it, and the clock that runs it.
import ../air/runway { Runway }
import ../air/world { World }
import ../picture/exposure { Exposure }
import ./editor

// The page opens with a time-lapse of this many seconds, in which the flower blooms.
const opening_seconds = 8 * 3600

// This many seconds pass in the world for each real one.
const pace = 40.0

pub var world = World.first()
pub var is_paused = false

// The world moves in whole seconds, and the picture is this far toward the next.
var part_second = 0.0

pub fn time() -> F64 { F64(@world.now()) + @part_second }

pub fn toggle_pause() { @is_paused = not @is_paused }

pub fn swing_wind(bearing: F32) {
  @world.wind.bearing = bearing
  @world.choose_runway(editor.layout)
}

pub fn set_veering(is_veering: Bool) { @world.wind.is_veering = is_veering }

pub fn set_reordering(is_reordering: Bool) { @world.tower.set_reordering(is_reordering) }

pub fn set_demand(arrivals_an_hour: Int) { @world.demand = arrivals_an_hour }

pub fn favor(runway: Runway) { @world.favor(runway.approaches()[0]) }

pub fn advance(real_seconds: F64, edit exposure: Exposure) {
  @world.choose_runway(editor.layout)
  if @is_paused { return }
  @part_second += real_seconds * (pace + opening_pace())
  while @part_second >= 1 {
    @part_second -= 1
    @world.tick(editor.layout)
    exposure.record(@world.tower)
  }
}

// The time-lapse slows to a stop as it nears its end.
fn opening_pace() -> F64 { (F64(max(opening_seconds - @world.now(), 0)) * 2400).sqrt() }

// The world as the page holds it, and the clock that runs it.
import shading { Vec2 }
import ../air/layout { Layout }
import ../air/world { World }
import ../picture/exposure { Exposure }
import ../picture/lens { Lens }

// The page opens with a time-lapse of this many seconds, in which the flower blooms.
const opening_seconds = 8 * 3600

// This many seconds pass in the world for each real one.
const pace = 40.0

pub var layout = Layout.first()
pub var world = World.first()
pub var lens = Lens {}

// The world moves in whole seconds, and the picture is this far toward the next.
var part_second = 0.0

pub fn time() -> F64 { F64(@world.now()) + @part_second }

pub fn resize(window: Vec2) { @lens.window = window }

pub fn advance(real_seconds: F64, edit exposure: Exposure) {
  @part_second += real_seconds * (pace + opening_pace())
  while @part_second >= 1 {
    @part_second -= 1
    @world.tick(@layout)
    exposure.record(@world.tower)
  }
}

// The time-lapse slows to a stop as it nears its end.
fn opening_pace() -> F64 { (F64(max(opening_seconds - @world.now(), 0)) * 2400).sqrt() }

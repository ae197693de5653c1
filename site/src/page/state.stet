// The world as the page holds it, and the clock that runs it.
import shading { Vec2 }
import ../air/layout { Layout }
import ../air/world { World }
import ../picture/exposure { Exposure }
import ../picture/lens { Lens }

// The page opens this far into the evening, so that the sky is already full.
pub const head_start_seconds = 3 * 3600

// This many seconds pass in the world for each real one.
const pace = 40.0

pub var layout = Layout.first()
pub var world = World.first()
pub var lens = Lens {}

// The world moves in whole seconds, and the picture is this far toward the next.
var part_second = 0.0

pub fn time() -> F64 { F64(@world.now()) + @part_second }

pub fn resize(window: Vec2) { @lens.window = window }

pub fn advance(real_seconds: F64, edit exposure: Exposure) {
  @part_second += real_seconds * pace
  while @part_second >= 1 or @world.now() < head_start_seconds {
    @part_second = max(@part_second - 1, 0)
    @world.tick(@layout)
    exposure.record(@world.tower)
  }
}

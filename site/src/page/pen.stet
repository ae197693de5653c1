// A pen that the keyboard moves over the map, to do all that a pointer can.
import shading { Vec2, vec2 }
import extra/gestures
import ./editor
import ./viewport

pub const hint = "Arrows move the pen, and Enter puts it down or lifts it. Shift and an arrow move the map, and + and − zoom."

const step_pixels: F32 = 12

// In pixels from the middle of the window. If that shrinks, the pen stays inside it.
var wanted = Vec2.zero()
live offset = @wanted.min(viewport.lens.window / 2).max(viewport.lens.window / -2)

table step_for(key: Str) -> Vec2? {
  "ArrowLeft"  => vec2(-1, 0)
  "ArrowRight" => vec2(1, 0)
  "ArrowUp"    => vec2(0, -1)
  "ArrowDown"  => vec2(0, 1)
  else         => none
}

pub fn press(event: KeyEvent) {
  if event.ctrl or event.alt or event.meta { return }
  window = viewport.lens.window
  match event.key {
    "Enter" | " " => if not event.repeat { editor.put_down_or_lift(point_with_pen()) }
    "Escape" => editor.abandon_gesture()
    else => {
      if not event.shift and step_for(event.key) is some(step) {
        @wanted = @offset + step * step_pixels
      } else {
        viewport.look_around(gestures.key(event, F64(window.x), F64(window.y)) else return)
      }

      editor.move_to(point_with_pen())
    }
  }

  event.prevent_default()
}

// Returns the place on the map that's under the pen.
fn point_with_pen() -> Vec2 { viewport.point_at(viewport.lens.window / 2 + @offset) }

// This only shows while the keyboard has the map's focus.
pub view Pen() {
  <div id="pen" style.margin-left="{@offset.x}px" style.margin-top="{@offset.y}px"></div>
}

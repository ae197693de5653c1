// Reads a mouse or fingers on the map, and tells the editor what they do.
import shading { Vec2, vec2 }
import extra/gestures
import ./editor
import ./viewport

var pointers = gestures.Pointers.new()

// A second finger, or any button but the main one, moves the map whatever the tool. So does a
// press that has nothing to draw or pull.
pub fn press(event: PointerEvent) {
  @pointers.press(event)
  at = viewport.point_at(place_of(event))
  uses_tool = event.button == 0 and @pointers.count() <= 1
  if not (uses_tool and editor.start_drawing_or_pulling(at)) { editor.start_panning() }
}

pub fn move(event: PointerEvent) {
  at = viewport.point_at(place_of(event))
  motion = @pointers.move(event) else return
  if editor.is_panning() { viewport.look_around(motion) } else { editor.move_to(at) }
}

pub fn lift(event: PointerEvent) {
  is_tap = @pointers.lift(event) and event.button == 0
  editor.finish_gesture(is_tap)
}

pub fn cancel(event: PointerEvent) {
  @pointers.cancel(event)
  editor.abandon_gesture()
}

fn place_of(event: PointerEvent) -> Vec2 { vec2(F32(event.x), F32(event.y)) }

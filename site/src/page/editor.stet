// The airspace as the viewer shapes it, and what the pointer is doing to it.
import shading { Vec2, vec2 }
import extra/gestures
import widgets/toasts
import ../air/layout { Layout }
import ../air/parts { Part }
import ../air/path { Path }
import ../air/sketch { Refusal }
import ../picture/lens { Lens }
import ./airspace
import ./picking
import ./state

pub table Tool | label: Str | hint: Str {
  route        | "Route"    | "Draw a line for aircraft to arrive along."
  hold         | "Loop"     | "Draw an oval for aircraft to wait in."
  runway       | "Runway"   | "Drag the way that aircraft should land."
  shape        | "Shape"    | "Pull a route, a loop or a runway. Drag the ground to look around."
  erase        | "Erase"    | "Click a route, a loop or a runway."
}

// A part, or an aircraft, can be picked from this many pixels away.
const reach_pixels: F32 = 14
const aircraft_reach_pixels: F32 = 20

// A stroke keeps this many points, which are at least this many miles apart.
const most_stroke_points = 500
const stroke_spacing: F32 = 0.4

type Gesture = idle | drawing(List<Vec2>) | pulling(Pull) | panning

// `layout` has the part in the last place where it fitted.
type Pull { part: Part, from: Vec2, layout: Layout }

pub var lens = Lens {}
pub var tool = Tool.route

// Where on the map the pointer is, if it's over the map.
pub var pointer: Vec2? = none

var gesture = Gesture.idle
var pointers = gestures.Pointers.new()

// `pointers` tells a pointer's tap from a drag, and this does so for the keyboard's pen.
var has_pen_moved = false

// The layout as it would be if the pen were lifted now, except that a runway has yet to settle.
// It's shown, but aircraft don't fly it.
pub live previewed = match @gesture {
  :drawing(stroke) => with_stroke(airspace.layout, @tool, stroke) catch Refusal(_) {
    airspace.layout
  }
  :pulling(pull) => pull.layout
  else => airspace.layout
}

// The stroke that's being drawn, or the part that a press would act on.
pub live highlighted: Path? = match @gesture {
  :drawing(stroke) => Path(stroke)
  :pulling(pull) => parts.outline(pull.layout, pull.part)
  :idle | :panning if @tool is :shape | :erase =>
    part_under_pointer().map(part => parts.outline(airspace.layout, part))
  else => none
}

fn part_under_pointer() -> Part? {
  parts.part_near(airspace.layout, try @pointer, reach_pixels * @lens.pixel())
}

fn aircraft_under_pointer() -> Int? {
  state.world.tower.nearest_to(try @pointer, aircraft_reach_pixels * @lens.pixel(), state.time())
}

fn with_stroke(take layout: Layout, tool: Tool, stroke: [Vec2]) -> Layout {
  match tool {
    :route => sketch.add_route(edit layout, stroke)
    :hold => sketch.add_hold(edit layout, stroke)
    :runway => sketch.add_runway(edit layout, stroke)
    :shape | :erase => {}
  }

  layout
}

// ## The pointer

// A second finger, or any button but the main one, moves the map whatever the tool.
pub fn press(event: PointerEvent) {
  @pointers.press(event)
  at = point_at(place_of(event))
  @gesture = if event.button != 0 or @pointers.count() > 1 { :panning } else { gesture_from(at) }
}

pub fn move(event: PointerEvent) {
  _ = point_at(place_of(event))
  motion = @pointers.move(event) else return
  if @gesture is :panning { look_around(motion) } else { move_to(place_of(event)) }
}

pub fn lift(event: PointerEvent) { finish_gesture(@pointers.lift(event) and event.button == 0) }

pub fn cancel(event: PointerEvent) {
  @pointers.cancel(event)
  abandon_gesture()
}

pub fn leave() { @pointer = none }

pub fn look_around(motion: gestures.Motion) {
  (at, moved) = (vec2(F32(motion.x), F32(motion.y)), vec2(F32(motion.dx), F32(motion.dy)))
  @lens.follow(at - moved, at, F32(motion.scale))
}

pub fn resize(window: Vec2) { @lens.window = window }

fn place_of(event: PointerEvent) -> Vec2 { vec2(F32(event.x), F32(event.y)) }

// ## Gestures, by a pointer or by the keyboard's pen

// Where there's nothing to draw or pull, the pen taps.
pub fn put_down_or_lift(in_window: Vec2) {
  at = point_at(in_window)
  if @gesture is :idle {
    (@gesture, @has_pen_moved) = (gesture_from(at), false)
    if @gesture is not :panning { return }
  }

  finish_gesture(not @has_pen_moved)
}

fn gesture_from(at: Vec2) -> Gesture {
  match (@tool, part_under_pointer()) {
    (:route | :hold | :runway, _) => :drawing([at])
    (:shape, some(part)) => :pulling(Pull { part, from: at, layout: airspace.layout })
    else => :panning
  }
}

pub fn move_to(in_window: Vec2) {
  at = point_at(in_window)
  @has_pen_moved = true
  match @gesture {
    :drawing(stroke) => @gesture = :drawing(extended(stroke, at))
    :pulling(pull) => {
      pulled = parts.dragged(airspace.layout, pull.part, pull.from, at) else return
      @gesture = :pulling(Pull { ..pull, layout: pulled })
    }
    :panning | :idle => {}
  }
}

fn finish_gesture(is_tap: Bool) {
  finished = replace(edit @gesture, :idle)
  may_pick = is_tap and finished is not :idle and @tool != :erase
  if may_pick and aircraft_under_pointer() is some(ticket) { return picking.pick(ticket) }
  match finished {
    :drawing(stroke) => finish_stroke(stroke)
    :pulling(pull) if not is_tap =>
      airspace.change_to(parts.settled(pull.layout, pull.part, state.world.tower.cleared_runways()))
    :panning if is_tap and @tool == :erase => erase(part_under_pointer() else return)
    :pulling(_) | :panning | :idle => {}
  }
}

// Returns the place on the map that's now pointed at.
fn point_at(in_window: Vec2) -> Vec2 {
  at = @lens.to_map(in_window)
  @pointer = at
  at
}

fn extended(stroke: [Vec2], at: Vec2) -> List<Vec2> {
  if (at - stroke[stroke.size - 1]).length() < stroke_spacing { return stroke }
  stroke[max(stroke.size + 1 - most_stroke_points, 0)..] + [at]
}

// ## Changes

// The wind swings to favor a new runway, so that there's something to see on it.
fn finish_stroke(stroke: [Vec2]) {
  airspace.change_to(with_stroke(airspace.layout, @tool, stroke) catch Refusal(refusal) {
    return explain(refusal)
  })

  if @tool == :runway {
    state.favor(airspace.layout.runways[airspace.layout.runways.size - 1])
  }
}

fn erase(part: Part) {
  var layout_after = copy airspace.layout
  parts.erase(edit layout_after, part) catch Refusal(refusal) { return explain(refusal) }
  airspace.change_to(layout_after)
}

fn explain(refusal: Refusal) { toasts.show(refusal.message) }

// Anything else that changes the layout or the tool first calls this, so no gesture outlives them.
pub fn abandon_gesture() { @gesture = :idle }

pub fn choose(next: Tool) {
  abandon_gesture()
  @tool = next
}

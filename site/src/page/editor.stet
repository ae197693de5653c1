// The tools, and the gesture that a pointer or the keyboard's pen is making with one. Its places
// are on the map, in miles.
import shading { Vec2 }
import widgets/toasts
import ../air/layout { Layout }
import ../air/parts { Part }
import ../air/path { Path }
import ../air/sketch { Refusal }
import ./airspace
import ./picking
import ./state
import ./viewport

pub table Tool | label: Str | hint: Str {
  route        | "Route"    | "Draw a line for aircraft to arrive along."
  hold         | "Loop"     | "Draw an oval for aircraft to wait in."
  runway       | "Runway"   | "Drag the way that aircraft should land."
  shape        | "Shape"    | "Pull a route, a loop or a runway. Drag the ground to look around."
  erase        | "Erase"    | "Click a route, a loop or a runway."
}

// A part, or an aircraft, can be picked from this many pixels away.
const reach_pixels: F32 = 14
const aircraft_reach_pixels: F32 = 20

// A stroke keeps this many points, which are at least this many miles apart.
const most_stroke_points = 500
const stroke_spacing: F32 = 0.4

// What a drag does. A tap isn't a gesture, since any of them may turn out to have been one.
type Gesture = idle | drawing(List<Vec2>) | pulling(Pull) | panning

// `layout` has the part in the last place where it fitted.
type Pull { part: Part, from: Vec2, layout: Layout }

pub var tool = Tool.route
var gesture = Gesture.idle

// A pointer tells its own tap from a drag, and this does so for the keyboard's pen.
var has_pen_moved = false

// The layout as it would be if the pen were lifted now, except that a runway has yet to settle.
// It's shown, but aircraft don't fly it.
pub live previewed = match @gesture {
  :drawing(stroke) => with_stroke(airspace.layout, @tool, stroke) catch Refusal(_) {
    airspace.layout
  }
  :pulling(pull) => pull.layout
  else => airspace.layout
}

// The stroke that's being drawn, or the part that a press would act on.
pub live highlighted: Path? = match @gesture {
  :drawing(stroke) => Path(stroke)
  :pulling(pull) => parts.outline(pull.layout, pull.part)
  :idle | :panning if @tool is :shape | :erase =>
    part_under_pointer().map(part => parts.outline(airspace.layout, part))
  else => none
}

pub fn choose(next: Tool) {
  abandon_gesture()
  @tool = next
}

// ## Gestures

// Returns false if the tool has nothing to draw or pull at the place that's pointed at.
pub fn start_drawing_or_pulling(at: Vec2) -> Bool {
  @gesture = match (@tool, part_under_pointer()) {
    (:route | :hold | :runway, _) => :drawing([at])
    (:shape, some(part)) => :pulling(Pull { part, from: at, layout: airspace.layout })
    else => return false
  }

  true
}

pub fn start_panning() { @gesture = :panning }

pub fn is_panning() -> Bool { @gesture is :panning }

pub fn move_to(at: Vec2) {
  @has_pen_moved = true
  match @gesture {
    :drawing(stroke) => @gesture = :drawing(extended(stroke, at))
    :pulling(pull) => {
      pulled = parts.dragged(airspace.layout, pull.part, pull.from, at) else return
      @gesture = :pulling(Pull { ..pull, layout: pulled })
    }
    :panning | :idle => {}
  }
}

// With a tool that draws, a tap that finds no aircraft is still a stroke, and is refused as short.
pub fn finish_gesture(is_tap: Bool) {
  finished = replace(edit @gesture, :idle)
  if finished is :idle or (is_tap and tap()) { return }
  match finished {
    :drawing(stroke) => finish_stroke(stroke)
    :pulling(pull) if not is_tap => finish_pull(pull)
    :pulling(_) | :panning | :idle => {}
  }
}

// Anything else that changes the layout or the tool first calls this, so no gesture outlives them.
pub fn abandon_gesture() { @gesture = :idle }

// This is for the keyboard's pen. Where there's nothing to draw or pull, it taps at once.
pub fn put_down_or_lift(at: Vec2) {
  if @gesture is not :idle { return finish_gesture(not @has_pen_moved) }
  @has_pen_moved = false
  if not start_drawing_or_pulling(at) { tap() }
}

// ## Taps

// Erase takes a part away, and any other tool picks an aircraft. Returns false if none is in reach.
fn tap() -> ignorable Bool {
  if @tool == :erase {
    erase(part_under_pointer() else return false)
  } else {
    picking.pick(aircraft_under_pointer() else return false)
  }

  true
}

fn part_under_pointer() -> Part? {
  parts.part_near(airspace.layout, try viewport.pointed_at, reach_pixels * viewport.lens.pixel())
}

fn aircraft_under_pointer() -> Int? {
  reach = aircraft_reach_pixels * viewport.lens.pixel()
  state.world.tower.nearest_to(try viewport.pointed_at, reach, state.time())
}

// ## Changes to the airspace

fn extended(stroke: [Vec2], at: Vec2) -> List<Vec2> {
  if (at - stroke[stroke.size - 1]).length() < stroke_spacing { return stroke }
  stroke[max(stroke.size + 1 - most_stroke_points, 0)..] + [at]
}

fn with_stroke(take layout: Layout, tool: Tool, stroke: [Vec2]) -> Layout {
  match tool {
    :route => sketch.add_route(edit layout, stroke)
    :hold => sketch.add_hold(edit layout, stroke)
    :runway => sketch.add_runway(edit layout, stroke)
    :shape | :erase => {}
  }

  layout
}

// The wind swings to favor a new runway, so that there's something to see on it.
fn finish_stroke(stroke: [Vec2]) {
  drawn = with_stroke(airspace.layout, @tool, stroke) catch Refusal(refusal) {
    return explain(refusal)
  }

  airspace.change_to(drawn)
  runways = airspace.layout.runways
  if @tool == :runway { state.favor(runways[runways.size - 1]) }
}

fn finish_pull(pull: Pull) {
  airspace.change_to(parts.settled(pull.layout, pull.part, state.world.tower.cleared_runways()))
}

fn erase(part: Part) {
  var layout = copy airspace.layout
  parts.erase(edit layout, part) catch Refusal(refusal) { return explain(refusal) }
  airspace.change_to(layout)
}

fn explain(refusal: Refusal) { toasts.show(refusal.message) }

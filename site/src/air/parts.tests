import shading { direction, vec2 }
import ../picture/chart
import ../picture/lens { Lens }
import ../picture/lights { Light }

const far_runway = Runway { from: vec2(90, 90), to: vec2(97, 90) }

fn after_drag(part: Part, from: Vec2, to: Vec2) -> Layout {
  dragged(Layout.first(), part, from, to) else panic("it didn't fit")
}

test "the nearest part is picked, and a loop can be picked by its middle" {
  layout = Layout.first()
  expect part_near(layout, vec2(0.3, 3), 2) == :runway(1)
  expect part_near(layout, vec2(-37, 1), 2) == :hold(3)
  expect part_near(layout, layout.routes[2].pose_at(10).at + vec2(1, 0), 2) == :route(2)
  expect part_near(layout, vec2(12, 0), 2) is none
}

test "anything can be erased but the last runway" {
  var layout = Layout.first()
  for part in [Part.route(0), :hold(1), :runway(0), :runway(0)] { erase(edit layout, part) }
  expect layout.routes == Layout.first().routes[1..]
  expect layout.holds == [0, 2, 3, 4, 5].map(k => Layout.first().holds[k])
  expect erase(edit layout, :runway(0)) fails Refusal.last_runway
  expect layout.runways == Layout.first().runways[2..]
}

test "a route bends where it's pulled, and its far end stays put" {
  route = Layout.first().routes[0]
  pulled = after_drag(:route(0), route.start().at, route.start().at + vec2(8, 0)).routes[0]
  expect (pulled.start().at - route.start().at - vec2(8, 0)).length() < 0.1
  expect (pulled.end().at - route.end().at).length() < 0.1
}

test "a loop goes on pointing away from the airport, and can't be dropped on another" {
  center = Layout.first().holds[0].center()
  moved = after_drag(:hold(0), center, vec2(0, 60)).holds[0]
  expect (moved.fix - vec2(0, 50.5)).length() < 0.1
  expect dragged(Layout.first(), :hold(0), center, center * -1) is none

  // Its own old place is no obstacle.
  nudged = after_drag(:hold(0), center, center + vec2(1, 0)).holds
  expect (nudged[0].fix - vec2(28, 0)).length() < 0.1 and nudged[1..] == Layout.first().holds[1..]
}

test "a runway slides without turning" {
  moved = after_drag(:runway(1), vec2(0, 1), vec2(10, 1)).runways[1]
  expect (moved.from - vec2(10, -3.5)).length() < 0.01
    and (moved.to - vec2(10, 3.5)).length() < 0.01
}

test "a runway that lies inside a loop can be picked" {
  var layout = Layout.first()
  layout.runways.push(Runway { from: vec2(33, 0), to: vec2(40, 0) })
  expect part_near(layout, vec2(36, 0.1), 2) == :runway(3)
}

test "a click on an outline takes the loop, though a route passes a few pixels inside it" {
  var layout = Layout.first()
  tip = layout.holds[0].oval(7).points.max_by(point => point.x) else panic("it has points")
  layout.routes.push(smoothed([tip + vec2(-0.9, -3), tip + vec2(-0.9, 3)]))
  expect part_near(layout, tip, 2) == :hold(0)
  expect part_near(layout, tip + vec2(-0.3, 0), 2) == :route(6)
}

test "wherever a runway or a route lies, a click right beside it picks it" (
  at: (i8, i8),
  aside: i8,
  is_runway: Bool,
) {
  (from, to) = (vec2(F32(at.0), F32(at.1)) / 3, vec2(F32(at.0) + 18, F32(at.1)) / 3)
  var layout = Layout { holds: Layout.first().holds, runways: [far_runway] }
  if is_runway {
    layout.runways.push(Runway { from, to })
  } else {
    layout.routes.push(smoothed([from, to]))
  }

  // A click that's on a loop's outline, and over half a mile from the line, is meant for the loop.
  click = from.mix(to, 0.5) + vec2(0, F32(aside) / 128)
  picked = part_near(layout, click, 2)
  expect picked == (if is_runway { Part.runway(1) } else { Part.route(0) })
    or (picked is some(:hold(k))
      and layout.holds[k].oval(7).distance_to(click) + 0.5 < F32(aside).abs() / 128)
}

// ## What's pressed is what's taken, at any zoom and in any window

type Spot = (i8, i8)
type Stroke = route(Spot, Spot, Spot) | hold(Spot, Spot) | runway(Spot, Spot)

// The window's shorter side is from 260 to 2,300 pixels, and the zoom from 0.6 to 5.
fn pixel_at(window: u8, zoom: u8) -> F32 {
  side = 260 + F32(window) * 8
  Lens { window: vec2(side, side), zoom: 5 - F32(zoom) / 255 * 4.4 }.pixel()
}

fn on_map(spot: Spot) -> Vec2 { vec2(F32(spot.0), F32(spot.1)) / 3 }

fn drawn_on_flower(seed: u8, strokes: [Stroke]) -> Layout {
  var layout = Layout.random_flower(seed)
  for stroke in strokes {
    // A stroke that's refused leaves the others to be pressed.
    match stroke {
      :route(a, b, c) => sketch.add_route(edit layout, [a, b, c].map(on_map))
      :hold(a, b) => sketch.add_hold(edit layout, [a, b].map(on_map))
      :runway(a, b) => sketch.add_runway(edit layout, [a, b].map(on_map))
    } catch Refusal(_) {
      continue
    }
  }

  layout
}

const out_of_sight = Runway { from: vec2(900, 900), to: vec2(907, 900) }

// An airspace with just this part in sight, and what the part is called there.
fn alone(layout: Layout, part: Part) -> (Layout, Part) {
  match part {
    :route(k) => (Layout { routes: [layout.routes[k]], runways: [out_of_sight] }, :route(0))
    :hold(k) => (Layout { holds: [layout.holds[k]], runways: [out_of_sight] }, :hold(0))
    :runway(k) => (Layout.blank(layout.runways[k]), :runway(0))
  }
}

// The lights that the chart draws for a part. Those that lead in to a runway aren't on it.
fn lights_on(layout: Layout, part: Part) -> List<Light> {
  single = alone(layout, part).0
  approach = single.runways[0].approaches()[0]
  chart.lights_of(single, [approach], 0).filter(light => {
    is_leading_in = (light.at - approach.threshold.at).dot(approach.threshold.forward()) < -0.1
    light.at.length() < 500 and not (part is :runway(_) and is_leading_in)
  })
}

// How far a place is from the edge of a runway's asphalt, or of a row of dots. This measures to a
// great many points along the part, so it's at most a hundredth of a mile too much.
fn miles_from(layout: Layout, part: Part, at: Vec2) -> F32 {
  points = outline(layout, part).resampled(0.02)
  to_middle = points.map(point => (point - at).length()).min() else panic("a path has a point")
  to_middle - (if part is :runway(_) { 0.34 } else { 0.11 })
}

test "a press anywhere on any light of a part takes it" (
  seed: u8,
  strokes: [Stroke; 3],
  window: u8,
  zoom: u8,
  turn: u8,
) {
  (layout, reach) = (drawn_on_flower(seed, strokes), 14 * pixel_at(window, zoom))
  for part in parts_of(layout) {
    (single, only_part) = alone(layout, part)
    for light in lights_on(layout, part) {
      for at in [light.at, light.at + direction(F32(turn)) * light.radius * 0.99] {
        expect part_near(single, at, reach) == only_part
      }
    }
  }
}

test "among others it's still taken, unless one is under the same press, and never for a loop" (
  seed: u8,
  strokes: [Stroke; 6],
  window: u8,
  zoom: u8,
) {
  (layout, pixel) = (drawn_on_flower(seed, strokes), pixel_at(window, zoom))
  for part in parts_of(layout) {
    for dot in outline(layout, part).resampled(1.1) {
      at = dot.map(miles => (miles / pixel).round() * pixel)
      taken = part_near(layout, at, 14 * pixel)
      expect taken is some(other)
        and (other == part
          or (miles_from(layout, other, at) < 4.5 * pixel + 0.01
            and (other is not :hold(_) or part is :hold(_))))
    }
  }
}

test "a press on open ground takes nothing, and one anywhere inside a loop takes something" (
  seed: u8,
  spots: [Spot; 8],
  window: u8,
  zoom: u8,
) {
  (layout, reach) = (Layout.random_flower(seed), 14 * pixel_at(window, zoom))
  for at in spots.map(on_map) {
    is_inside = layout.holds.any(hold => {
      oval = hold.oval(7).points
      every k in 1..oval.size {
        (oval[k] - oval[k - 1]).perpendicular().dot(at - oval[k]) > 0
      }
    })

    is_near = parts_of(layout).any(part => miles_from(layout, part, at) < max(reach, 0.35) + 0.01)
    if is_inside { expect part_near(layout, at, reach) is not none }
    if not is_inside and not is_near { expect part_near(layout, at, reach) is none }
  }
}

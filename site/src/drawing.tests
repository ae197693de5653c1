// What the tools do, as seen in the picture.
import shading { Vec2, vec2 }
import test_tabs { BrowserTab, css }
import ./app
import ./helpers/clock { open_world }
import ./helpers/on_map { color_on_map, start_stroke, stroke, take_picture }

with test_tabs

// The start of a route and the fix of a loop each have a pale blue beacon.
fn has_beacon(tab: BrowserTab, at: Vec2) -> Bool {
  color = color_on_map(tab, at)
  color.b > 170 and color.g > 130
}

test "a route, a loop and a runway appear where they're drawn" {
  set_time_limit(8m)
  tab = open_world()
  stroke(tab, "Route", [vec2(10, -46), vec2(5, -30), vec2(2, -20)])
  stroke(tab, "Loop", [vec2(0, 40), vec2(0, 22)])
  stroke(tab, "Runway", [vec2(8, -8), vec2(16, -8)])
  tab.click("Route")
  start_stroke(tab, [vec2(-50, -20), vec2(-50, -30)])
  take_picture(tab)
  expect has_beacon(tab, vec2(10, -46)) and has_beacon(tab, vec2(0, 22))

  // The new runway is in use, and aircraft touch down where its stroke began.
  threshold = color_on_map(tab, vec2(8, -8.56))
  expect threshold.g > threshold.r + 20

  // A stroke shows while it's still being drawn.
  pen = color_on_map(tab, vec2(-50, -30))
  expect pen.g > 200 and pen.g > pen.r + 20
}

test "a loop can be pulled and erased, and each of those undone" {
  set_time_limit(8m)
  tab = open_world()
  (east, west, north) = (vec2(27, 0), vec2(-27, 0), vec2(0, -27))
  stroke(tab, "Shape", [vec2(36.5, 0), vec2(20, -20), vec2(0, -36.5)])
  stroke(tab, "Erase", [vec2(-37, 0)])
  take_picture(tab)
  expect [east, west, north].map(fix => has_beacon(tab, fix)) == [false, false, true]

  tab.click("Undo")
  tab.click("Undo")
  expect tab.is_disabled("Undo")
  tab.click("Redo")
  take_picture(tab)
  expect [east, west, north].map(fix => has_beacon(tab, fix)) == [false, true, true]
}

test "dragging the ground moves the map, and a refusal is explained" {
  set_time_limit(8m)
  tab = open_world()
  stroke(tab, "Loop", [vec2(28, 1), vec2(44, 1)])
  expect tab.is_visible("That's too close to another loop.") and tab.is_disabled("Undo")

  stroke(tab, "Shape", [vec2(12, 0), vec2(12, 5), vec2(12, 10)])
  take_picture(tab)
  expect has_beacon(tab, vec2(27, 10)) and not has_beacon(tab, vec2(27, 0))
}

test "a pinch zooms, and neither erases nor draws" {
  set_time_limit(8m)
  tab = open_world()
  map = css("#map")
  for (tool, from, to) in [("Erase", 250.0, 300.0), ("Route", 200.0, 250.0)] {
    tab.click(tool)
    tab.finger_down(map, 650 + from, 350.0, finger: 1)
    tab.finger_down(map, 650 - from, 350.0, finger: 2)
    tab.finger_move(map, 650 + to, 350.0, finger: 1)
    tab.finger_move(map, 650 - to, 350.0, finger: 2)
    tab.finger_up(finger: 1)
    tab.finger_up(finger: 2)
  }

  // The two pinches zoom by 1.2 and by 1.25.
  take_picture(tab)
  expect has_beacon(tab, vec2(27 * 1.5, 0)) and tab.is_disabled("Undo")
}

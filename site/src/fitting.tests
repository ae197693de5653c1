// Every panel is inside the window and clear of the others.
import test_tabs { BoundingBox, BrowserTab, css }
import ./app
import ./helpers/clock { open_at_hour, open_world, play_until_hour }
import ./helpers/on_map { airport_in }
import ./helpers/panels { pick_in_line }

with test_tabs

fn is_inside(box: BoundingBox, outer: BoundingBox) -> Bool {
  outer.x <= box.x
    and box.x + box.width <= outer.x + outer.width
    and outer.y <= box.y
    and box.y + box.height <= outer.y + outer.height
}

// Resizes the window, and says what's wrong with the panels in it.
fn faults_at(tab: BrowserTab, width: Int, height: Int, has_card: Bool) -> List<Text> {
  tab.resize(width, height)
  window = BoundingBox { x: 0, y: 0, width: F64(width), height: F64(height) }
  panels = tab.bounding_boxes(css(".glass, #hint"))
  var faults = List<Text>()
  if panels.size < 4 { faults.push("a panel is missing") }
  for k, panel in panels {
    if not is_inside(panel, window) { faults.push("panel {k} is cut off") }
    if panels[..k].any(other => other.overlaps(panel)) { faults.push("panel {k} is over another") }
  }

  if tab.overflows_horizontally(css(".glass, .bar > button")) { faults.push("something spills") }
  if has_card {
    card = tab.bounding_box(css("#card"))
    if card.height < 100 { faults.push("the card is too short") }
    if card.overlaps(airport_in(width, height)) { faults.push("the card covers the airport") }
  }

  faults.map(fault => "{width} by {height}: {fault}")
}

test "on a touch screen the panels fit, with a card or without, and its buttons can be tapped" {
  set_time_limit(8m)
  tab = open_at_hour(1)
  windows = [(568, 260), (640, 280), (320, 640), (1440, 800)]
  expect windows.flat_map(((width, height)) => faults_at(tab, width, height, false)) == []
  for k, (width, height) in windows {
    pick_in_line(tab, "Condor 45")
    expect faults_at(tab, width, height, true) == []
    for tool in ["Erase", "Route"] { tab.tap(tool) }
    for button in ["Call in", "Withdraw"] { tab.tap(button) }

    // Each aircraft can have only one lap.
    if k > 0 {
      pick_in_line(tab, ["Petrel 44", "Gull 49", "Tern 52"][k - 1])
    }

    tab.tap("One more lap")
    expect tab.has_text(css("#card"), "It was given one more lap")
  }
}

const styles: Str = embed "../style.css"

// The sizes on both sides of each that the styles ask about, which is where a layout is tightest.
fn sizes_to_try(side: Str, others: [Int]) -> List<Int> {
  var sizes = Set.of(others)
  for (bound, step) in [("min", -1), ("max", 1)] {
    for rest in styles.split_text("({bound}-{side}: ").list()[1..] {
      size = rest.cut('p').0.to_int() else panic("it isn't in pixels")
      for near in [size, size + step] { sizes.add(near) }
    }
  }

  sizes.keys().sorted()
}

// Tries windows from 320 by 568, and from 568 by 260, with the tool that has the longest hint.
fn faults_in_any_window(has_touch_screen: Bool, has_card: Bool) -> List<Text> {
  tab = open_world(has_touch_screen: has_touch_screen)
  if has_card {
    play_until_hour(tab, 1)
    pick_in_line(tab, "Condor 45")
  }

  tab.click("Shape")
  var faults = List<Text>()
  for width in sizes_to_try("width", [320, 568, 2560]) {
    for height in sizes_to_try("height", [260, 568, 1400]) {
      if (width >= 320 and height >= 568) or (width >= 568 and height >= 260) {
        faults += faults_at(tab, width, height, has_card)
      }
    }
  }

  faults
}

test "they fit any window on a touch screen" {
  set_time_limit(15m)
  expect faults_in_any_window(true, each(true, false)) == []
}

test "they fit any window that has a mouse" {
  set_time_limit(15m)
  expect faults_in_any_window(false, each(true, false)) == []
}

// Every panel is inside the window and clear of the others.
import test_tabs { BoundingBox, BrowserTab, css }
import ./app
import ./helpers/clock { open_at_hour, open_world, play_until_hour }
import ./helpers/on_map { airport_in }
import ./helpers/panels { pick_in_line }

with test_tabs

fn is_inside(box: BoundingBox, outer: BoundingBox) -> Bool {
  outer.x <= box.x
    and box.x + box.width <= outer.x + outer.width
    and outer.y <= box.y
    and box.y + box.height <= outer.y + outer.height
}

// Resizes the window, and says what's wrong with the panels in it.
fn faults_at(tab: BrowserTab, width: Int, height: Int, has_card: Bool) -> List<Text> {
  tab.resize(width, height)
  window = BoundingBox { x: 0, y: 0, width: F64(width), height: F64(height) }
  panels = tab.bounding_boxes(css(".glass, #hint"))
  var faults = List<Text>()
  if panels.size < 4 { faults.push("a panel is missing") }
  for k, panel in panels {
    if not is_inside(panel, window) { faults.push("panel {k} is cut off") }
    if panels[..k].any(other => other.overlaps(panel)) { faults.push("panel {k} is over another") }
  }

  if tab.overflows_horizontally(css(".glass, .bar > button")) { faults.push("something spills") }
  if has_card { faults += faults_of_card(tab, airport_in(width, height)) }
  faults.map(fault => "{width} by {height}: {fault}")
}

fn faults_of_card(tab: BrowserTab, airport: BoundingBox) -> List<Text> {
  (whole, button) = (tab.bounding_box(css("#card")), tab.bounding_box(css("#give-lap")))
  var faults = List<Text>()
  if whole.height <= 100 { faults.push("the card is too short") }
  if whole.overlaps(airport) { faults.push("the card covers the airport") }
  if button.x + button.width >= whole.x + whole.width { faults.push("its button is cut off") }
  if tab.bounding_boxes(css("#card :is(dt, p)")).any(words => words.overlaps(button)) {
    faults.push("its button hides its words")
  }

  faults
}

test "on a touch screen the panels fit, with a card or without, and its buttons can be tapped" {
  set_time_limit(8m)
  tab = open_at_hour(1)
  windows = [(568, 260), (640, 280), (320, 640), (1440, 800)]
  expect windows.flat_map(((width, height)) => faults_at(tab, width, height, false)) == []
  for k, (width, height) in windows {
    pick_in_line(tab, "Condor 45")
    expect faults_at(tab, width, height, true) == []
    for tool in ["Erase", "Route"] { tab.tap(tool) }
    for button in ["Call in", "Withdraw"] { tab.tap(button) }

    // Each aircraft can have only one lap.
    if k > 0 {
      pick_in_line(tab, ["Petrel 44", "Gull 49", "Tern 52"][k - 1])
    }

    tab.tap("One more lap")
    expect tab.has_text(css("#card"), "It was given one more lap")
  }
}

test "the inset can be enlarged, and shrinks back to just where it was" {
  set_time_limit(8m)
  tab = open_at_hour(1)
  inset = css(".spotter")
  before = tab.bounding_box(inset)
  tab.click("Enlarge the view")
  expect before.width == 312 and tab.bounding_box(inset).width == 700
  tab.click("Shrink the view")
  expect tab.bounding_box(inset) == before
}

// ## Any window

const styles: Str = embed "../style.css"

// The sizes on both sides of each that the styles ask about, which is where a layout is tightest.
fn sizes_to_try(side: Str, others: [Int]) -> List<Int> {
  // These would be missed, so the styles have to compare with signs.
  expect not styles.contains("(min-{side}") and not styles.contains("(max-{side}")
  var sizes = Set.of(others)
  for (sign, step) in [("<", -1), (">=", -1), ("<=", 1), (">", 1)] {
    for rest in styles.split_text("({side} {sign} ").list()[1..] {
      size = rest.cut('p').0.to_int() else panic("it isn't in pixels")
      for near in [size, size + step] { sizes.add(near) }
    }
  }

  sizes.keys().sorted()
}

// Besides those, there are the smallest and the largest, and those of common screens.
const other_widths = [320, 340, 360, 375, 390, 568, 600, 800, 900, 1280, 1440, 1920, 2560]
const other_heights = [260, 390, 568, 800, 900, 1400]

// README.md promises windows from 320 by 568, and from 568 by 260. The panels fit some that are
// smaller than that, though a card needs more room one way or the other.
fn is_large_enough(width: Int, height: Int, has_card: Bool) -> Bool {
  (width >= 568 and height >= 260)
    or (width >= 320 and height >= (if has_card { 540 } else { 390 }))
}

fn faults_in_any_window(tab: BrowserTab, has_card: Bool) -> List<Text> {
  // This tool has the longest hint.
  tab.click("Shape")

  // The layout doesn't need the GPU, and each step is much quicker without it.
  tab.lose_gpu(missing_for: 1h)
  var faults = List<Text>()
  for width in sizes_to_try("width", other_widths) {
    for height in sizes_to_try("height", other_heights) {
      if is_large_enough(width, height, has_card) {
        faults += faults_at(tab, width, height, has_card)
      }
    }
  }

  faults
}

test "the panels fit any window, with a finger or a mouse" {
  set_time_limit(15m)
  tab = open_world(has_touch_screen: each(true, false))
  expect faults_in_any_window(tab, false) == []
}

test "they fit with a card too, which leaves the airport uncovered, with reordering on or off" {
  set_time_limit(15m)
  tab = open_world(has_touch_screen: each(true, false))
  play_until_hour(tab, 1)
  pick_in_line(tab, "Condor 45")

  // With reordering off, the card has other words about calling.
  if each(true, false) { tab.click("Reorder arrivals") }
  expect faults_in_any_window(tab, true) == []
}

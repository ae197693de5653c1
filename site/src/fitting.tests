// Every panel is inside the window and clear of the others.
import test_tabs { BoundingBox, BrowserTab, css }
import ./app
import ./call_in { open_at_hour }
import ./looking { pick_in_line }
import ./phone { airport_in }

with test_tabs

fn is_inside(box: BoundingBox, outer: BoundingBox) -> Bool {
  outer.x <= box.x
    and box.x + box.width <= outer.x + outer.width
    and outer.y <= box.y
    and box.y + box.height <= outer.y + outer.height
}

// Resizes the window, and says what's wrong with the panels in it.
fn faults_at(tab: BrowserTab, width: Int, height: Int, has_card: Bool) -> List<Text> {
  tab.resize(width, height)
  window = BoundingBox { x: 0, y: 0, width: F64(width), height: F64(height) }
  panels = tab.bounding_boxes(css(".glass, #hint"))
  var faults = List<Text>()
  if panels.size < 4 { faults.push("a panel is missing") }
  for k, panel in panels {
    if not is_inside(panel, window) { faults.push("panel {k} is cut off") }
    if panels[..k].any(other => other.overlaps(panel)) { faults.push("panel {k} is over another") }
  }

  if tab.overflows_horizontally(css(".glass, .bar > button")) { faults.push("something spills") }
  if has_card {
    card = tab.bounding_box(css("#card"))
    if card.height < 100 { faults.push("the card is too short") }
    if card.overlaps(airport_in(width, height)) { faults.push("the card covers the airport") }
  }

  faults.map(fault => "{width} by {height}: {fault}")
}

test "on a touch screen the panels fit, with a card or without, and its buttons can be tapped" {
  set_time_limit(8m)
  tab = open_at_hour(1)
  windows = [(568, 260), (640, 280), (320, 640), (1440, 800)]
  expect windows.flat_map(((width, height)) => faults_at(tab, width, height, false)) == []
  for k, (width, height) in windows {
    pick_in_line(tab, "Condor 45")
    expect faults_at(tab, width, height, true) == []
    for tool in ["Erase", "Route"] { tab.tap(tool) }
    for button in ["Call in", "Withdraw"] { tab.tap(button) }

    // Each aircraft can have only one lap.
    for _ in 0..k { tab.press("]") }
    tab.tap("One more lap")
    expect tab.has_text(css("#card"), "It was given one more lap")
  }
}

// Following an aircraft in a small window.
import test_tabs { BrowserTab, css, wait }
import ./app
import ./air/evenings { held_world, hour, ticket_of }
import ./helpers/clock { open_at_hour }
import ./helpers/on_map { airport_in, place_of }
import ./helpers/panels { Card, card, pick_in_line }

with test_tabs

// The window's width spans 100 miles, and the airport is in the middle of it.
fn open_phone() -> BrowserTab {
  tab = open_at_hour(1)
  tab.resize(390, 800)
  wait(100ms)
  tab
}

test "a tap on an aircraft shows its card, and a drag that starts on one draws a route" {
  set_time_limit(8m)
  tab = open_phone()
  world = held_world(hour)
  at = place_of(world.tower.flights[ticket_of("Condor 45", world)], world)
  (x, y) = (195 + F64(at.x) * 3.9, 400 + F64(at.y) * 3.9)
  tab.finger_down(css("#map"), x, y)
  tab.finger_up()
  expect tab.texts(css("#card h2")) == ["Condor 45"] and card(tab).lands == "1:30:42"
  expect not tab.screen().contains("draw") and tab.is_disabled("Undo")

  // All of the card shows, with no scrolling.
  (whole, last_line) = (tab.bounding_box(css("#card")), tab.bounding_box(css("#lap-note")))
  expect last_line.y + last_line.height < whole.y + whole.height

  tab.tap("Close")
  tab.finger_down(css("#map"), x, y)
  for step in 1..=4 { tab.finger_move(css("#map"), x, y + F64(step) * 30) }
  tab.finger_up()
  expect not tab.is_visible(css("#card")) and tab.is_enabled("Undo")
}

test "the tap that brings up the card doesn't press the button that appears under it" {
  set_time_limit(8m)
  tab = open_phone()
  world = held_world(hour)
  at = place_of(world.tower.flights[ticket_of("Condor 45", world)], world)
  pick_in_line(tab, "Condor 45")
  button = tab.bounding_box("Call in")
  (x, y) = (button.x + button.width / 2, button.y + button.height / 2)
  tab.tap("Close")

  // The eraser drags the ground, until the aircraft is where the button will be.
  tab.tap("Erase")
  tab.finger_down(css("#map"), 195 + F64(at.x) * 3.9, 400 + F64(at.y) * 3.9)
  tab.finger_move(css("#map"), x, y)
  tab.finger_up()
  tab.tap("Route")
  tab.finger_down(css("#map"), x, y)
  tab.finger_up()
  wait(500ms)
  expect tab.texts(css("#card h2")) == ["Condor 45"] and tab.is_visible("Call in")
}

test "a tap gives a lap, and all of the card still shows, clear of the airport and the toolbar" {
  set_time_limit(8m)
  tab = open_phone()
  pick_in_line(tab, "Tern 52")
  button = tab.bounding_box("One more lap")
  tab.tap("One more lap")
  expect card(tab) is Card { lands: "1:40:24", wait: "5:23", laps: "1", .. }
  expect tab.has_text(css("#card"), "It was given one more lap")

  // Nothing else has moved under the finger.
  expect tab.bounding_box("One more lap") == button
  for (width, height) in [(390, 800), (390, 680), (360, 680)] {
    tab.resize(width, height)
    (whole, last_line) = (tab.bounding_box(css("#card")), tab.bounding_box(css("#lap-note")))
    expect last_line.y + last_line.height + 6 < whole.y + whole.height
    expect not whole.overlaps(airport_in(width, height))
    expect tab.bounding_boxes(css(".bar")).all(bar => not bar.overlaps(whole))
  }
}

test "the figures are a tap away" {
  set_time_limit(8m)
  tab = open_phone()
  expect not tab.is_visible("Mean wait")
  tab.tap("Figures")
  expect tab.is_visible("Mean wait")
  expect tab.texts(css(".figures-panel dd")) == ["1:00:00", "21", "2", "2:52", "2 min", "0"]
  panel = tab.bounding_box(css(".figures-panel"))
  expect panel.x >= 0 and panel.x + panel.width <= 390

  tab.finger_down(css("#map"), 40.0, 560.0)
  tab.finger_up()
  expect not tab.is_visible("Mean wait")
}

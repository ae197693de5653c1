// Giving an aircraft one more lap from its card.
import test_tabs { BrowserTab, css, wait }
import ./app
import ./air/evenings { held_world, hour, ticket_of }
import ./helpers/clock { open_at_hour }
import ./helpers/on_map { is_drawn, take_picture, way_of }
import ./helpers/panels { Card, called, card, end_of_line, pick_in_line, picked, swing_wind_to }

with test_tabs

const given = "It was given one more lap. One is the limit."

test "a lap shows on the card and in the way ahead, and can't be given twice or undone" {
  set_time_limit(15m)
  tab = open_at_hour(1)
  var world = held_world(hour)
  expect world.tower.give_lap(ticket_of("Petrel 44", world))

  // The final is the same either way, and the string of lights hides much of it.
  [loop_flown, arc, _] = way_of("Petrel 44", world) else panic("it has a lap to come")

  pick_in_line(tab, "Petrel 44")
  take_picture(tab)
  expect card(tab) is Card { lands: "1:25:52", wait: "2:14", laps: "0", .. }
    and not tab.is_visible(given)
  expect not is_drawn(tab, loop_flown)
  tab.click("One more lap")
  take_picture(tab)
  expect card(tab) is Card { lands: "1:29:42", wait: "6:04", laps: "1", .. }
    and tab.is_visible(given)
  expect is_drawn(tab, loop_flown) and is_drawn(tab, arc)
  expect tab.is_disabled("One more lap") and tab.is_disabled("Undo")
  expect tab.stored(:local, "airspace") is none
  expect end_of_line(tab) == "1:36:02" and tab.is_enabled("One more lap")
}

fn marked_move(tab: BrowserTab) -> List<Text> { tab.texts(css(".board .marked .moved")) }

test "the keyboard gives a lap, the board shows the new plan, and the keys go on working" {
  set_time_limit(8m)
  tab = open_at_hour(1)
  pick_in_line(tab, "Tern 52")
  expect card(tab).lands == "1:35:02" and marked_move(tab) == ["+1"]
  tab.focus("Close")
  tab.press("tab")
  expect tab.is_focused("One more lap")
  tab.press("enter")
  expect card(tab) is Card { lands: "1:40:24", wait: "5:23", laps: "1", .. }
    and marked_move(tab) == [""]
  tab.press("]")
  expect picked(tab) == ["Tern 52"]
  tab.press("[")
  expect picked(tab) != ["Tern 52"] and tab.is_enabled("One more lap")
}

test "the card says why an aircraft can't be given a lap" {
  set_time_limit(8m)
  tab = open_at_hour(1)
  pick_in_line(tab, "Gull 39")
  expect card(tab).stage == "level 1" and tab.is_disabled("One more lap")
  expect tab.is_visible("It's cleared, so it can't be given a lap.")

  pick_in_line(tab, "Tern 52")
  tab.click("Call in")
  expect tab.is_disabled("One more lap")
  expect tab.is_visible("It's called in, so it can't be given a lap.")
  pick_in_line(tab, "Condor 45")
  expect tab.is_disabled("One more lap")
    and tab.is_visible("A lap would delay the called aircraft.")
  pick_in_line(tab, "Petrel 44")
  tab.click("One more lap")
  expect tab.is_visible(given) and called(tab) == ["Tern 52"]

  // This withdraws the call.
  tab.click("Reorder arrivals")
  pick_in_line(tab, "Condor 45")
  expect tab.is_enabled("One more lap")
}

test "the card keeps the lap when the wind swings" {
  set_time_limit(8m)
  tab = open_at_hour(1)
  pick_in_line(tab, "Gull 49")
  expect card(tab).laps == "1"
  tab.click("One more lap")
  expect card(tab).laps == "2" and card(tab).lands == "1:38:17"
  swing_wind_to(tab, 60)
  expect card(tab).runway == "06" and card(tab).laps.to_int() is some(laps) and laps >= 2
  expect tab.is_visible(given)
}

test "a lap outlasts letting go, and the card tells of it until the aircraft leaves the map" {
  set_time_limit(8m)
  tab = open_at_hour(2)
  pick_in_line(tab, "Tern 87")
  expect card(tab).lands == "2:27:25"
  tab.click("One more lap")
  expect card(tab).lands == "2:28:37" and end_of_line(tab) == "2:40:27"
  tab.click("Close")
  tab.press("p")
  wait(100ms)
  pick_in_line(tab, "Tern 87")
  while card(tab).stage != "landed" {
    expect tab.is_visible(given)
    wait(10ms)
  }

  expect card(tab).lands >= "2:28:37" and tab.is_visible(given)
}

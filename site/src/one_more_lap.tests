// Giving an aircraft one more lap from its card.
import test_tabs { BrowserTab, css, wait }
import ./app
import ./air/evenings { held_world, hour, ticket_of }
import ./call_in { called, end_of_line, landing_time, open_at_hour }
import ./following { is_drawn, picked, way_of }
import ./looking { card, pick_in_line, take_picture }

with test_tabs

const given = "It was given one more lap. One is the limit."

test "a lap shows on the card and in the way ahead, and can't be given twice or undone" {
  set_time_limit(15m)
  tab = open_at_hour(1)
  var world = held_world(hour)
  expect world.tower.give_lap(ticket_of("Petrel 44", world))

  // The final is the same either way, and the string of lights hides much of it.
  [loop_flown, arc, _] = way_of("Petrel 44", world) else panic("it has a lap to come")

  pick_in_line(tab, "Petrel 44")
  take_picture(tab)
  expect card(tab)[4..] == ["1:25:52", "2:14", "0"] and not tab.is_visible(given)
  expect not is_drawn(tab, loop_flown)
  tab.click("One more lap")
  take_picture(tab)
  expect card(tab)[4..] == ["1:29:42", "6:04", "1"] and tab.is_visible(given)
  expect is_drawn(tab, loop_flown) and is_drawn(tab, arc)
  expect tab.is_disabled("One more lap") and tab.is_disabled("Undo")
  expect tab.stored(:local, "airspace") is none
  expect end_of_line(tab) == "1:36:02" and tab.is_enabled("One more lap")
}

fn marked_move(tab: BrowserTab) -> List<Text> { tab.texts(css(".board .marked .moved")) }

test "the keyboard gives a lap, the board shows the new plan, and the keys go on working" {
  set_time_limit(8m)
  tab = open_at_hour(1)
  pick_in_line(tab, "Tern 52")
  expect landing_time(tab) == "1:35:02" and marked_move(tab) == ["+1"]
  tab.focus("Close")
  tab.press("tab")
  expect tab.is_focused("One more lap")
  tab.press("enter")
  expect card(tab)[4..] == ["1:40:24", "5:23", "1"] and marked_move(tab) == [""]
  tab.press("]")
  expect picked(tab) == ["Tern 52"]
  tab.press("[")
  expect picked(tab) != ["Tern 52"] and tab.is_enabled("One more lap")
}

test "the card says why an aircraft can't be given a lap" {
  set_time_limit(8m)
  tab = open_at_hour(1)
  pick_in_line(tab, "Gull 39")
  expect card(tab)[1] == "level 1" and tab.is_disabled("One more lap")
  expect tab.is_visible("It's cleared, so it can't be given a lap.")

  pick_in_line(tab, "Tern 52")
  tab.click("Call in")
  expect tab.is_disabled("One more lap")
  expect tab.is_visible("It's called in, so it can't be given a lap.")
  pick_in_line(tab, "Condor 45")
  expect tab.is_disabled("One more lap")
    and tab.is_visible("A lap would delay the called aircraft.")
  pick_in_line(tab, "Petrel 44")
  tab.click("One more lap")
  expect tab.is_visible(given) and called(tab) == ["Tern 52"]

  // This withdraws the call.
  tab.click("Reorder arrivals")
  pick_in_line(tab, "Condor 45")
  expect tab.is_enabled("One more lap")
}

test "the card keeps the lap when the wind swings" {
  set_time_limit(8m)
  tab = open_at_hour(1)
  pick_in_line(tab, "Gull 49")
  expect card(tab)[6] == "1"
  tab.click("One more lap")
  expect card(tab)[6] == "2" and landing_time(tab) == "1:38:17"
  for _ in 0..18 { tab.press_in(css("#dial"), "left") }
  expect card(tab)[3] == "06" and card(tab)[6].to_int() is some(laps) and laps >= 2
  expect tab.is_visible(given)
}

test "a lap outlasts letting go, and the card tells of it until the aircraft leaves the map" {
  set_time_limit(8m)
  tab = open_at_hour(2)
  pick_in_line(tab, "Tern 87")
  expect landing_time(tab) == "2:27:25"
  tab.click("One more lap")
  expect landing_time(tab) == "2:28:37" and end_of_line(tab) == "2:40:27"
  tab.click("Close")
  tab.press("p")
  wait(100ms)
  pick_in_line(tab, "Tern 87")
  while card(tab)[1] != "landed" {
    expect tab.is_visible(given)
    wait(10ms)
  }

  expect landing_time(tab) >= "2:28:37" and tab.is_visible(given)
}

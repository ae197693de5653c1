// Picking an aircraft, and what its card says.
import shading { vec2 }
import test_tabs { css, wait }
import ./app
import ./air/evenings { held_world, hour, ticket_of }
import ./air/layout { Layout }
import ./helpers/clock { clock_seconds, open_at_hour, open_world, play_until_hour }
import ./helpers/on_map {
  is_drawn, is_green, place_of_callsign, start_stroke, stroke, take_picture, way_of,
}
import ./helpers/panels { Card, card, expect_untouched, pick_in_line, picked, swing_wind_to }

with test_tabs

test "the keys step along the line and stop at its ends, and the card tells of each aircraft" {
  set_time_limit(8m)
  tab = open_world()
  tab.press("]")
  expect picked(tab) == []
  play_until_hour(tab, 1)
  for key in ["]", "["] {
    tab.press(key)
    expect picked(tab) == ["Gull 24"] and tab.is_visible("Leads its queue")
  }

  pick_in_line(tab, "Condor 45")
  expect card(tab) == Card {
    size: "heavy",
    stage: "inbound",
    moved: "−3",
    runway: "24",
    lands: "1:30:42",
    wait: "13:33",
    laps: "2",
  }

  expect tab.texts(css("#queue")) == ["26 ahead in a queue led by Gull 24"]
  tab.press("[")
  expect tab.texts(css("#queue")) == ["25 ahead in a queue led by Gull 24"]
  for _ in 0..10 { tab.press("]") }
  expect card(tab).lands == "1:36:02"

  tab.press("escape")
  expect picked(tab) == []
  tab.press("[")
  expect picked(tab) == ["Gull 24"]
  tab.click("Close")
  expect picked(tab) == []
  expect tab.is_disabled("Undo") and tab.stored(:local, "airspace") is none
}

test "a long route shows in the mean wait, and the card leads to the aircraft at its root" {
  set_time_limit(8m)
  tab = open_world()
  stroke(tab, "Route", [vec2(-80, -48), vec2(20, -48), vec2(60, -30), vec2(48, -6)])
  play_until_hour(tab, 2)
  expect tab.texts(css("#mean-wait")) == ["10:21"]
  pick_in_line(tab, "Swan 99")
  expect card(tab) is Card { wait: "21:53", laps: "4", .. }
  expect tab.texts(css("#queue")) == ["26 ahead in a queue led by Condor 71"]
  tab.click(css("#queue button"))
  expect picked(tab) == ["Condor 71"] and card(tab).wait == "0:00"
  expect tab.is_visible("Leads its queue")
}

test "an aircraft keeps its card as it rolls out, and is let go when it leaves the map" {
  set_time_limit(8m)
  tab = open_at_hour(1)
  tab.press("]")
  before = card(tab)
  tab.press("p")
  wait(10ms)
  tab.press("[")
  expect picked(tab) == ["Gull 24"] and card(tab) == Card { ..before, stage: "landed" }
  wait(20ms)
  expect clock_seconds(tab) > 3600 + 210 and picked(tab) == []
}

test "the next after one that has landed is the first in line, and the card hides with the panels" {
  set_time_limit(8m)
  tab = open_at_hour(1)
  for key in ["]", "p"] { tab.press(key) }
  wait(10ms)
  for key in ["p", "]"] { tab.press(key) }
  expect picked(tab) == ["Petrel 26"]
  tab.press("h")
  expect picked(tab) == []
  tab.press("h")
  expect picked(tab) == ["Petrel 26"]
}

test "Escape closes the menu or the help, and only then lets go" {
  set_time_limit(8m)
  tab = open_at_hour(1)
  tab.press("]")
  tab.click("More")
  expect tab.is_visible("Clear the trails")
  tab.press("escape")
  expect not tab.is_visible("Clear the trails") and picked(tab) == ["Gull 24"]
  tab.press("?")
  tab.press("escape")
  expect not tab.is_visible(css(".help")) and picked(tab) == ["Gull 24"]

  // The pen has its own use for the key.
  tab.press_in(css("#map"), "escape")
  expect picked(tab) == []
}

test "following one aircraft after another moves nobody" {
  set_time_limit(8m)
  tab = open_world()
  tab.press("p")
  for key in ["]", "]", "]", "[", "escape", "["] {
    wait(100ms)
    for _ in 0..10 { tab.press(key) }
  }

  tab.press("p")
  expect tab.is_visible(css("#card"))
  expect_untouched(tab)
}

const too_short = "Press and drag to draw."

test "a click picks the nearest aircraft with any tool but Erase, and does nothing else" {
  set_time_limit(8m)
  tab = open_at_hour(1)
  world = held_world(hour)

  // These two are 17 pixels apart on final.
  (first, second) = (place_of_callsign("Gull 24", world), place_of_callsign("Gull 25", world))
  for tool in ["Route", "Loop", "Runway", "Shape"] {
    for (share, callsign) in [(F32(0.4), "Gull 24"), (0.6, "Gull 25")] {
      stroke(tab, tool, [first.mix(second, share)])
      expect picked(tab) == [callsign]
    }
  }

  expect not tab.is_visible(too_short) and tab.is_disabled("Undo")
  expect tab.stored(:local, "airspace") is none

  // Gull 39 is in its loop.
  tab.press("escape")
  stroke(tab, "Erase", [place_of_callsign("Gull 39", world)])
  expect picked(tab) == [] and tab.is_enabled("Undo")
}

test "a click that misses by over 20 pixels, or a drag, acts as it would in an empty sky" {
  set_time_limit(8m)
  tab = open_at_hour(1)
  world = held_world(hour)
  tern = place_of_callsign("Tern 46", world)
  stroke(tab, "Route", [tern + vec2(19, 0) / 7])
  expect picked(tab) == ["Tern 46"] and not tab.is_visible(too_short)
  tab.press("escape")
  stroke(tab, "Route", [tern + vec2(21, 0) / 7])
  expect picked(tab) == [] and tab.is_visible(too_short)

  // A press that's given up is no click, and nor is a drag that comes back.
  start_stroke(tab, [tern])
  tab.press("escape")
  tab.pointer_up()
  stroke(tab, "Route", [tern, tern * 0.5, tern])
  expect picked(tab) == [] and tab.is_enabled("Undo")
}

test "the keyboard's pen picks only if it's lifted where it was put down" {
  set_time_limit(8m)
  tab = open_at_hour(1)

  // The pen goes to the threshold, which Gull 24 has nearly reached.
  tab.focus(css("#map"))
  for key in ["right", "right", "up", "enter", "enter"] { tab.press(key) }
  expect picked(tab) == ["Gull 24"] and tab.is_disabled("Undo")
  for key in "escape enter down down down up up up enter".words() { tab.press(key) }
  expect picked(tab) == [] and tab.is_enabled("Undo")
}

test "where it has nothing to pull, the pen picks as soon as it's put down" {
  set_time_limit(8m)
  tab = open_at_hour(1)
  tab.click("Shape")
  tab.focus(css("#map"))

  // This is on the final approach, and out of reach of the runway.
  for key in "right right right right right up up up enter".words() { tab.press(key) }
  expect picked(tab).size == 1 and card(tab).stage == "final" and tab.is_disabled("Undo")
}

test "a row of the board picks its aircraft, which is marked there however far off it is" {
  set_time_limit(8m)
  tab = open_at_hour(1)
  marked = css(".board [aria-pressed=true] .callsign")
  expect tab.texts(marked) == []
  tab.click(css(".callsign", text: "Swan 22"))
  expect picked(tab) == ["Swan 22"] and tab.texts(marked) == ["Swan 22"]

  pick_in_line(tab, "Condor 45")
  (row, board) = (tab.bounding_box(marked), tab.bounding_box(css(".board ol")))
  expect tab.texts(marked) == ["Condor 45"] and board.y < row.y < board.y + 20
}

test "the picked aircraft is ringed, and its way ahead follows the plan and outlasts the chart" {
  set_time_limit(15m)
  tab = open_at_hour(1)
  var world = held_world(hour)
  pick_in_line(tab, "Tern 46")
  take_picture(tab)
  (tern, leg) =
    (place_of_callsign("Tern 46", world), world.tower.flights[ticket_of("Tern 46", world)].leg)
  ring = [vec2(2.2, 0), vec2(-2.2, 0), vec2(0, 2.2), vec2(0, -2.2)].map(offset => tern + offset)
  [loop_flown, arc_to_24, _] = way_of("Tern 46", world) else panic("it has a lap to come")
  expect ring.all(at => is_green(tab, at))
  expect [leg.rest_from(3600.5), loop_flown, arc_to_24].all(path => is_drawn(tab, path))
  expect not is_green(tab, leg.pose_at(3550.0).at)

  // Runway 06 is the far end of 24, which is all that a blank sky keeps.
  swing_wind_to(tab, 60)
  tab.press("b")
  take_picture(tab)
  world.wind.bearing = 60
  world.choose_runway(Layout.first())
  expect card(tab).runway == "06" and not is_drawn(tab, arc_to_24)
  expect way_of("Tern 46", world).all(path => is_drawn(tab, path))
    and is_drawn(tab, leg.rest_from(3600.5))

  tab.press("escape")
  take_picture(tab)
  expect not ring.any(at => is_green(tab, at))
  expect not way_of("Tern 46", world).any(path => is_drawn(tab, path))
}

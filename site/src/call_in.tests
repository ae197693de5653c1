// Calling an aircraft in from its card.
import test_tabs { css, wait }
import ./app
import ./helpers/clock { open_at_hour }
import ./helpers/panels { Card, called, card, end_of_line, pick_in_line }

with test_tabs

test "a call lands an aircraft sooner, and stands until it's withdrawn" {
  set_time_limit(8m)
  tab = open_at_hour(1)
  pick_in_line(tab, "Condor 45")
  tab.click("Call in")
  expect card(tab) == Card {
    size: "heavy",
    stage: "inbound",
    moved: "+3",
    runway: "24",
    lands: "1:23:52",
    wait: "6:43",
    laps: "1",
  }

  expect tab.is_visible("The call made it land 6:50 sooner.") and called(tab) == ["Condor 45"]
  expect end_of_line(tab) == "1:36:42"

  // The called aircraft and the picked one are both too far off for the board, and both show.
  [sooner, later] = tab.bounding_boxes(css(".board .marked button")) else panic("two are marked")
  expect tab.bounding_box(css(".board ol")).y <= later.y and later.y + later.height <= sooner.y

  tab.press("escape")
  tab.click(css(".callsign", text: "Condor 45"))
  tab.click("Withdraw")
  expect called(tab) == [] and card(tab).lands == "1:30:42" and end_of_line(tab) == "1:36:02"
  expect tab.is_disabled("Undo")
}

test "the card says why an aircraft can't be called" {
  set_time_limit(8m)
  tab = open_at_hour(1)
  pick_in_line(tab, "Gull 39")
  expect card(tab).stage == "level 1" and tab.is_disabled("Call in")
  expect tab.is_visible("It's cleared, so it can't be called.")

  pick_in_line(tab, "Tern 42")
  tab.click("Call in")
  expect card(tab).lands == "1:23:52" and tab.is_visible("The call made it land 0:00 sooner.")
  tab.click("Reorder arrivals")
  expect called(tab) == [] and tab.is_disabled("Call in")
  expect tab.is_visible("Reordering is off, so nobody can be called.")
}

test "one aircraft is called at a time" {
  set_time_limit(8m)
  tab = open_at_hour(2)
  pick_in_line(tab, "Pipit 92")
  expect card(tab).lands == "2:35:15"
  tab.click("Call in")
  expect card(tab).lands == "2:27:35" and called(tab) == ["Pipit 92"]
  pick_in_line(tab, "Finch 91")
  tab.click("Call in")
  expect card(tab).lands == "2:27:16" and called(tab) == ["Finch 91"]
}

test "a call outlasts letting go and a rush of traffic, and ends when its aircraft is cleared" {
  set_time_limit(8m)
  tab = open_at_hour(2)
  pick_in_line(tab, "Condor 97")
  expect card(tab).lands == "2:40:15"
  tab.click("Call in")
  tab.click("Close")
  tab.type("Traffic", "80")
  expect called(tab) == ["Condor 97"]
  tab.press("p")
  wait(240ms)
  tab.press("p")
  pick_in_line(tab, "Condor 97")
  expect card(tab).lands == "2:33:15" and called(tab) == [] and tab.is_disabled("Call in")
}

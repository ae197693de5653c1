// Calling an aircraft in from its card.
import test_tabs { BrowserTab, css, wait }
import ./app
import ./looking { card, open_world, pick_in_line, play_until_hour }

with test_tabs

pub fn open_at_hour(hour: Int) -> BrowserTab {
  tab = open_world()
  play_until_hour(tab, hour)
  tab
}

pub fn called(tab: BrowserTab) -> List<Text> {
  tab.texts(css(".board button:has(.called) .callsign"))
}

pub fn landing_time(tab: BrowserTab) -> Text { card(tab)[4] }

// This leaves the last in line picked.
pub fn end_of_line(tab: BrowserTab) -> Text {
  for _ in 0..15 { tab.press("]") }
  landing_time(tab)
}

test "a call lands an aircraft sooner, and stands until it's withdrawn" {
  set_time_limit(8m)
  tab = open_at_hour(1)
  pick_in_line(tab, "Condor 45")
  tab.click("Call in")
  expect card(tab) == ["heavy", "inbound", "+3", "24", "1:23:52", "6:43", "1"]
  expect tab.is_visible("The call made it land 6:50 sooner.") and called(tab) == ["Condor 45"]
  expect end_of_line(tab) == "1:36:42"

  // The called aircraft and the picked one are both too far off for the board, and both show.
  [sooner, later] = tab.bounding_boxes(css(".board .marked button")) else panic("two are marked")
  expect tab.bounding_box(css(".board ol")).y <= later.y and later.y + later.height <= sooner.y

  tab.press("escape")
  tab.click(css(".callsign", text: "Condor 45"))
  tab.click("Withdraw")
  expect called(tab) == [] and landing_time(tab) == "1:30:42" and end_of_line(tab) == "1:36:02"
  expect tab.is_disabled("Undo")
}

test "the card says why an aircraft can't be called" {
  set_time_limit(8m)
  tab = open_at_hour(1)
  pick_in_line(tab, "Gull 39")
  expect card(tab)[1] == "level 1" and tab.is_disabled("Call in")
  expect tab.is_visible("It's cleared, so it can't be called.")

  pick_in_line(tab, "Tern 42")
  tab.click("Call in")
  expect landing_time(tab) == "1:23:52" and tab.is_visible("The call made it land 0:00 sooner.")
  tab.click("Reorder arrivals")
  expect called(tab) == [] and tab.is_disabled("Call in")
  expect tab.is_visible("Reordering is off, so nobody can be called.")
}

test "one aircraft is called at a time" {
  set_time_limit(8m)
  tab = open_at_hour(2)
  pick_in_line(tab, "Pipit 92")
  expect landing_time(tab) == "2:35:15"
  tab.click("Call in")
  expect landing_time(tab) == "2:27:35" and called(tab) == ["Pipit 92"]
  pick_in_line(tab, "Finch 91")
  tab.click("Call in")
  expect landing_time(tab) == "2:27:16" and called(tab) == ["Finch 91"]
}

test "a call outlasts letting go and a rush of traffic, and ends when its aircraft is cleared" {
  set_time_limit(8m)
  tab = open_at_hour(2)
  pick_in_line(tab, "Condor 97")
  expect landing_time(tab) == "2:40:15"
  tab.click("Call in")
  tab.click("Close")
  tab.type("Traffic", "80")
  expect called(tab) == ["Condor 97"]
  tab.press("p")
  wait(240ms)
  tab.press("p")
  pick_in_line(tab, "Condor 97")
  expect landing_time(tab) == "2:33:15" and called(tab) == [] and tab.is_disabled("Call in")
}

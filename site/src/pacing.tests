// What ends a time-lapse, and what only puts it off.
import test_tabs { BrowserTab, wait }
import ./app
import ./call_in { open_at_hour }
import ./following { picked }
import ./looking { clock_seconds, pick_in_line }

with test_tabs

test "×10 slows a paused time-lapse, so an aircraft can be watched, and a skip starts another" {
  set_time_limit(8m)
  tab = open_at_hour(1)
  pick_in_line(tab, "Petrel 44")
  tab.click("One more lap")
  tab.click("×10")
  wait(500ms)
  expect 3604 <= clock_seconds(tab) <= 3606 and picked(tab) == ["Petrel 44"]

  // It's four hours long, and has none of the seven that were left of the first.
  tab.click("More")
  tab.click("Skip four hours")
  wait(7s)
  expect 5 * 3600 < clock_seconds(tab) < 5 * 3600 + 80
}

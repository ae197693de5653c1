// How fast the clock runs, what ends a time-lapse, and what only puts it off.
import test_tabs { BrowserTab, wait }
import ./app
import ./helpers/clock { clock_seconds, open_at_hour, open_world, play_for }
import ./helpers/panels { pick_in_line, picked }
import ./page/state { Pace }

with test_tabs

test "each pace runs the clock at its own rate" {
  set_time_limit(8m)
  tab = open_world()
  play_for(tab, 7s)
  for (button, seconds) in [("×10", 20), ("×40", 80), ("×240", 480)] {
    tab.click(button)
    before = clock_seconds(tab)
    wait(2s)
    expect (clock_seconds(tab) - before - seconds).abs() <= 1
  }

  before = clock_seconds(tab)
  tab.press("s")
  wait(6s)
  expect 4 * 3600 < clock_seconds(tab) - before < 4 * 3600 + 6 * 240
}

test "×10 slows a paused time-lapse, so an aircraft can be watched, and a skip starts another" {
  set_time_limit(8m)
  tab = open_at_hour(1)
  pick_in_line(tab, "Petrel 44")
  tab.click("One more lap")
  tab.click("×10")
  wait(500ms)
  expect 3604 <= clock_seconds(tab) <= 3606 and picked(tab) == ["Petrel 44"]

  // It's four hours long, and has none of the seven that were left of the first.
  tab.click("More")
  tab.click("Skip four hours")
  wait(7s)
  expect 5 * 3600 < clock_seconds(tab) < 5 * 3600 + 80
}

fn seconds_run_in(tab: BrowserTab, time: Duration) -> Int {
  before = clock_seconds(tab)
  wait(time)
  clock_seconds(tab) - before
}

test "the clock runs at any pace that's chosen, however a time-lapse began, and paused or not" {
  set_time_limit(8m)
  tab = open_world()
  for pace in Pace.all {
    for keys in [["s"][..], ["s", "p"], ["n"], ["n", "s", "p"]] {
      for key in keys { tab.press(key) }
      wait(10ms)
      tab.click("×{pace.rate}")
      expect (seconds_run_in(tab, 500ms) - pace.rate / 2).abs() <= 1
    }
  }
}

test "Pause and Play only put a time-lapse off" {
  set_time_limit(8m)
  tab = open_at_hour(1)
  expect seconds_run_in(tab, 1s) == 0
  tab.click("Play")
  wait(7s)
  expect 8 * 3600 <= clock_seconds(tab) < 8 * 3600 + 120
}

test "a time-lapse has at most eight hours to run, however often it's added to" {
  set_time_limit(8m)
  tab = open_at_hour(1)
  for _ in 0..5 { tab.press("s") }
  wait(8s)
  expect 9 * 3600 <= clock_seconds(tab) <= 9 * 3600 + 120
}

// What the controls do, as told by the page's own words.
import test_tabs { BrowserTab, css, open_tab, wait }
import ./app
import ./helpers/clock {
  clock_seconds, open_at_hour, open_world, play_for, play_until_hour, world_shown,
}
import ./helpers/panels { empty_sky, swing_wind_to, wind_and_runway }

with test_tabs

test "swinging the wind changes the runway" {
  set_time_limit(8m)
  tab = open_world()
  expect wind_and_runway(tab) == ["240°", "24"]

  // The middle of the dial is (0, 0). Hovering over it changes nothing.
  tab.point_at(css("#dial"), 40.0, 0.0)
  expect wind_and_runway(tab) == ["240°", "24"]
  tab.pointer_down()
  tab.point_at(css("#dial"), 0.0, 40.0)
  tab.pointer_up()
  expect wind_and_runway(tab) == ["180°", "18"]

  for _ in 0..5 { tab.press_in(css("#dial"), "left") }
  expect wind_and_runway(tab) == ["130°", "12"]
}

test "the panel says how long the string will take to change over" {
  set_time_limit(8m)
  tab = open_at_hour(1)
  expect not tab.screen().contains("Changing over")
  swing_wind_to(tab, 60)
  expect wind_and_runway(tab) == ["060°", "06"] and tab.is_visible("Changing over: 23 min")
  play_for(tab, 200ms)
  expect not tab.screen().contains("Changing over")
}

test "the wind veers only while it's allowed to" {
  set_time_limit(8m)
  tab = open_world()
  tab.click("Wind veers by itself")
  play_for(tab, 1s)
  expect wind_and_runway(tab) == ["240°", "24"]
  tab.click("Wind veers by itself")
  play_for(tab, 1s)
  expect wind_and_runway(tab)[1] == "30"
}

test "the figures and the board tell what's happening in the sky" {
  set_time_limit(8m)
  tab = open_world()
  expect tab.is_visible(empty_sky)
  play_for(tab, 2s)
  expect not tab.is_visible(empty_sky)

  world = world_shown(tab)
  line = world.tower.line
  holding = world.tower.flights.count((_, flight) => flight.leg.stage is :holding(_))
  mean_wait = world.tower.waits.mean() else panic("nobody has landed")
  expect line.landings > 100 and holding > 0 and world.tower.savings.seconds > 600
  expect tab.texts(css(".figures dd"))[1..] == [
    "{line.landings}",
    "{holding}",
    "{mean_wait / 60}:{(mean_wait % 60).zero_pad(2)}",
    "{world.tower.savings.seconds / 60} min",
    "{world.diverted}",
  ]
  expect tab.texts(css(".gap"))[1] == "{line.slots[1].lands_at - line.slots[0].lands_at} s"
  expect tab.texts(css(".callsign"))[0].ends_with(" {line.slots[0].arrival.ticket + 1}")
  expect tab.texts(css(".doing"))[0] == "final"
}

test "the mean wait is a dash until someone has landed" {
  set_time_limit(8m)
  tab = open_world()
  expect tab.texts(css("#mean-wait")) == ["–"]
  play_until_hour(tab, 1)
  expect tab.texts(css("#mean-wait")) == ["2:52"]
}

fn runway_time(tab: BrowserTab) -> List<Text> { tab.texts(css(".figures .both > *")) }

test "runway time that's lost in light traffic is shown as spent, while it's a minute or more" {
  set_time_limit(8m)
  tab = open_world()
  tab.type("Traffic", "15")

  // The count is -90 seconds between these two times, and -50 between the next two.
  play_for(tab, 1500ms)
  expect 9809 < clock_seconds(tab) < 13_539
  expect runway_time(tab) == ["Runway time spent", "1 min"]
  play_for(tab, 2200ms)
  expect 21_304 < clock_seconds(tab) < 24_823
  expect runway_time(tab) == ["Runway time saved", "0 min"]
}

test "traffic can be stopped, and reordering turned off" {
  set_time_limit(8m)
  tab = open_world()
  tab.click("Reorder arrivals")
  play_for(tab, 1s)
  expect tab.texts(css("#saved")) == ["0 min"] and tab.count(css(".callsign")) > 10
  expect tab.texts(css(".moved")).all(move => move.is_empty())

  tab.type("Traffic", "0")
  play_for(tab, 2s)
  expect tab.is_visible("0 arrivals an hour") and tab.is_visible(empty_sky)
}

test "a blank sky has no traffic, and a new flower brings it back" {
  set_time_limit(8m)
  tab = open_world()
  tab.click("More")
  tab.click("Start from a blank sky")
  play_for(tab, 1s)
  expect tab.texts(css("#landed")) == ["0"] and tab.texts(css("#diverted")) != ["0"]
  tab.press("n")
  wait(1s)
  expect tab.texts(css("#landed")) != ["0"]
}

test "keys choose a tool, hide the panels and open the help" {
  tab = open_tab("/")
  tab.press("2")
  expect tab.is_visible("Draw an oval for aircraft to wait in.")
  expect tab.is_visible("Wind from")
  tab.press("h")
  expect not tab.is_visible("Wind from")
  tab.press("?")
  expect tab.texts(css(".help td")).join(", ")
    == "Behind a light, 60, 60, 60, Behind a medium, 110, 60, 60, Behind a heavy, 180, 120, 80"
  expect tab.texts(css(".help p")).any(text => text.contains("“Runway time spent” when a near"))
  for topic in ["its wait", "a queue", "“Call in”", "“Mean wait”", "“Changing over”", "“Figures”"] {
    expect tab.has_text(css(".help"), topic)
  }

  expect tab.has_text(css(".help"), "“One more lap”")
  expect tab.is_visible("Pick the next in line")
}

test "pressing things at random doesn't break the page" {
  set_time_limit(8m)
  open_tab("/").run_random_steps(60)
}

test "a right click on the dial doesn't swing the wind" {
  set_time_limit(8m)
  tab = open_tab("/")
  tab.point_at(css("#dial"), 40.0, 0.0)
  tab.right_click(css("#dial"))
  expect wind_and_runway(tab) == ["240°", "24"]
}

// What the controls do, as told by the page's own words.
import test_tabs { BrowserTab, css }
import ./app
import ./looking { open_world, play_for }

with test_tabs

fn wind_and_runway(tab: BrowserTab) -> List<Text> { tab.texts(css("#wind, #runway")) }

test "swinging the wind changes the runway" {
  set_time_limit(2m)
  tab = open_world()
  expect wind_and_runway(tab) == ["240°", "24"]

  // The middle of the dial is (0, 0). Hovering over it changes nothing.
  tab.point_at(css("#dial"), 40.0, 0.0)
  expect wind_and_runway(tab) == ["240°", "24"]
  tab.pointer_down()
  tab.point_at(css("#dial"), 0.0, 40.0)
  tab.pointer_up()
  expect wind_and_runway(tab) == ["180°", "18"]

  for _ in 0..5 { tab.press_in(css("#dial"), "left") }
  expect wind_and_runway(tab) == ["130°", "12"]
}

test "the wind veers only while it's allowed to" {
  set_time_limit(2m)
  tab = open_world()
  tab.click("Wind veers by itself")
  play_for(tab, 1s)
  expect wind_and_runway(tab) == ["240°", "24"]
  tab.click("Wind veers by itself")
  play_for(tab, 1s)
  expect wind_and_runway(tab)[1] == "30"
}

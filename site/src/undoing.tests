// What is a step of Undo, and what undoing one does. saving.tests has the steps that are saved.
import test_tabs { BrowserTab, css, open_tab, wait }
import ./app
import ./helpers/clock { open_at_hour, open_world }
import ./helpers/edits { open_with_five_runways, runway_count, saved_layout, undo_all }
import ./helpers/on_map { drag_pixels }
import ./helpers/panels { empty_sky, wind_and_runway }
import ./page/commands

with test_tabs

test "what changes nothing isn't a step, and leaves Redo alone" {
  tab = open_tab("/")
  for key in ["b", "n", "control+z", "b"] { tab.press(key) }
  expect tab.is_enabled("Redo") and undo_all(tab) == 1
}

test "the last hundred changes can be undone, and then redone" {
  set_time_limit(8m)
  tab = open_tab("/")
  tab.press("n")
  first_flower = saved_layout(tab)
  for _ in 0..100 { tab.press("n") }
  last_flower = saved_layout(tab)
  expect undo_all(tab) == 100 and saved_layout(tab) == first_flower
  for _ in 0..100 {
    expect tab.is_enabled("Redo")
    tab.press("control+shift+z")
  }

  expect tab.is_disabled("Redo") and saved_layout(tab) == last_flower
}

test "Undo takes away a runway and leaves the wind, and Redo needn't put it back in use" {
  set_time_limit(8m)
  tab = open_at_hour(1)
  drag_pixels(tab, "Runway", [(700, 450), (756, 460)])
  expect wind_and_runway(tab) == ["100°", "10"]
  for (button, runways) in [("Undo", 3), ("Redo", 4)] {
    tab.click(button)

    // The runway is chosen again at the next frame.
    wait(100ms)
    expect runway_count(tab) == runways and wind_and_runway(tab) == ["100°", "12"]
  }
}

test "undoing, redoing and starting afresh strand nobody who is in the air" {
  set_time_limit(8m)
  tab = open_world()
  tab.type("Traffic", "80")
  tab.click("Play")
  wait(1s)
  for key in ["b", "control+z", "control+shift+z", "n", "control+z", "control+z"] {
    expect tab.count(css(".callsign")) > 0
    tab.press(key)
    wait(100ms)
  }

  landed = tab.texts(css("#landed"))
  tab.type("Traffic", "0")
  wait(3s)
  expect tab.is_visible(empty_sky) and tab.texts(css("#landed")) != landed
}

fn hold_down(tab: BrowserTab, key: Str, repeats: Int) {
  tab.key_down(key)
  for _ in 0..repeats { tab.key_repeat(key) }
  tab.key_up(key)
}

test "a drawing can be had back after a key is held down for a few seconds" {
  set_time_limit(8m)
  tab = open_with_five_runways()
  hold_down(tab, "n", 101)
  while runway_count(tab) != 5 {
    expect tab.is_enabled("Undo")
    tab.press("control+z")
  }
}

test "a key that's held down does no more than one that's pressed, but for Undo and Redo" {
  for command in commands.all.filter(command => command.id is not :undo | :redo | :help) {
    pressed = open_tab("/", browser: "pressed {command.keys}")
    held = open_tab("/", browser: "held {command.keys}")
    pressed.press(command.keys)
    hold_down(held, command.keys, 1)
    expect held.screen() == pressed.screen() and undo_all(held) == undo_all(pressed)
  }
}

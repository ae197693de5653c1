// The map can be worked without a pointer.
import json
import shading { Vec2, vec2 }
import test_tabs { BrowserTab, css, open_tab }
import ./app
import ./air/saved { SavedLayout }

with test_tabs

fn press_all(tab: BrowserTab, keys: [Str]) {
  for key in keys { tab.press(key) }
}

test "a runway can be drawn with the keyboard alone" {
  tab = open_tab("/")
  press_all(tab, ["3", "tab", "enter", "right", "right", "right", "right", "enter"])
  expect tab.texts(css("#runway")) == ["09"]
}

// The pen starts in the middle of the window, and an arrow moves it this many pixels.
const step_pixels = 12.0

// A place in the window, in steps from its middle.
type Steps = (Int, Int)

fn move_pen(tab: BrowserTab, from: Steps, to: Steps) {
  for _ in 0..(to.0 - from.0).abs() {
    tab.press(if to.0 > from.0 { "right" } else { "left" })
  }

  for _ in 0..(to.1 - from.1).abs() {
    tab.press(if to.1 > from.1 { "down" } else { "up" })
  }
}

fn point_at(tab: BrowserTab, at: Steps) {
  tab.point_at(css("#map"), 640 + F64(at.0) * step_pixels, 400 + F64(at.1) * step_pixels)
}

// Each is a tool's key, a place to press, and how many steps to go down from there.
const edits: List<(Text, Steps, Int)> = [
  ("1", (0, -30), 6),
  ("3", (8, -4), 5),
  ("4", (24, 0), 2),
  ("5", (-24, 0), 0),
  ("2", (-24, -5), 9),
]

test "each tool does the same for the keyboard as for a mouse" {
  set_time_limit(8m)
  (keys, mouse) = (open_tab("/", browser: "keys"), open_tab("/", browser: "mouse"))
  keys.press("tab")
  var pen: Steps = (0, 0)
  for (tool, from, down) in edits {
    before = mouse.stored(:local, "airspace")
    mouse.press(tool)
    point_at(mouse, from)
    mouse.pointer_down()
    for k in 1..=down { point_at(mouse, (from.0, from.1 + k)) }
    mouse.pointer_up()

    keys.press(tool)
    move_pen(keys, pen, from)
    keys.press("enter")
    pen = (from.0, from.1 + down)
    move_pen(keys, from, pen)
    if down > 0 { keys.press("enter") }

    expect mouse.stored(:local, "airspace") != before
    expect keys.stored(:local, "airspace") == mouse.stored(:local, "airspace")
  }
}

// Draws a runway southward from the middle of the window, after these keys, and says where it lies.
fn runway_drawn_after(keys: [Str]) -> Vec2 {
  tab = open_tab("/", browser: "after {keys.join(" ")}")
  press_all(tab, ["3", "tab"] + keys + ["enter"] + List.filled(8, "down") + ["enter"])
  saved = json.decode<SavedLayout>(tab.stored(:local, "airspace") else panic("nothing was drawn"))
  saved.layout().runways[3].center()
}

test "the keys move the map and zoom it, and the pen can't leave the window" {
  expect runway_drawn_after([]) == vec2(0, 6)
  expect runway_drawn_after(["shift+right"]) == vec2(16, 6)
  expect runway_drawn_after(["+"]).y < 5.5 and runway_drawn_after(["-"]).y > 6.5
  expect runway_drawn_after(List.filled(40, "up")) == vec2(0, -44)
}

test "Escape gives up a stroke, and a part that's picked up and put straight down isn't moved" {
  tab = open_tab("/")
  press_all(tab, ["3", "tab", "enter", "down", "down", "down", "escape", "enter", "4"])
  press_all(tab, ["up", "enter", "enter"])
  expect tab.is_disabled("Undo")
}

test "the pen and its hint show only while the keyboard is on the map" {
  set_time_limit(8m)
  tab = open_tab("/")
  expect not tab.is_visible(css("#pen")) and not tab.is_visible(css("#pen-hint"))
  press_all(tab, ["tab", "right", "up", "up"])
  pen = tab.bounding_box(css("#pen"))
  expect (pen.x + pen.width / 2, pen.y + pen.height / 2) == (652.0, 376.0)
  expect tab.is_visible(css("#pen-hint"))
  tab.press("tab")
  expect not tab.is_visible(css("#pen"))
}

// When an edit takes effect, and that nothing which has been drawn is lost.
import shading { Vec2, vec2 }
import test_tabs { BrowserTab, css, open_blank_tab, open_tab, wait }
import ./app
import ./air/layout { Layout }
import ./helpers/clock { open_world, play_for, world_shown }
import ./helpers/edits { open_with_five_runways, runway_count, undo_all }
import ./helpers/on_map { point_on_map, start_stroke, stroke }
import ./page/commands
import ./page/strips { strips }

with test_tabs

// The board shows the same aircraft, with the same gaps, as in a world that nobody has touched.
fn expect_untouched(tab: BrowserTab) {
  untouched = strips(world_shown(tab).tower, 24)
  expect tab.texts(css(".callsign")) == untouched.map(strip => strip.callsign)
  expect tab.texts(css(".gap")) == untouched.filter_map(strip => strip.gap).map(gap => "{gap} s")
  expect tab.is_disabled("Undo")
}

// Holds the pointer down while time passes, and then gives up by choosing a tool.
fn drag_and_give_up(tab: BrowserTab, tool: Str, from: Vec2) {
  tab.click(tool)
  start_stroke(tab, [from])
  tab.press("p")
  for miles in [F32(3), 6, 9] {
    point_on_map(tab, from + vec2(0, miles))
    wait(100ms)
  }

  tab.press("p")
  tab.press("1")
  tab.pointer_up()
}

test "nobody is sent to a place that a runway was only carried over" {
  set_time_limit(8m)
  tab = open_world()
  play_for(tab, 300ms)
  drag_and_give_up(tab, "Shape", vec2(2.6, 1.5))
  expect_untouched(tab)
}

// These are on a runway, a loop and a route.
const places = [vec2(2.6, 1.5), vec2(-37, 0), Layout.first().routes[3].end().at]

test "whatever the tool, the sky knows nothing of a drag until it's let go" {
  set_time_limit(8m)
  tab = open_world()
  for tool in ["Route", "Loop", "Runway", "Shape", "Erase"] {
    // A drag with the eraser moves the map, so that comes last.
    for from in if tool == "Erase" { places[..1] } else { places[..] } {
      drag_and_give_up(tab, tool, from)
      expect_untouched(tab)
    }
  }
}

test "following one aircraft after another moves nobody" {
  set_time_limit(8m)
  tab = open_world()
  tab.press("p")
  for key in ["]", "]", "]", "[", "escape", "["] {
    wait(100ms)
    for _ in 0..10 { tab.press(key) }
  }

  tab.press("p")
  expect tab.is_visible(css("#card"))
  expect_untouched(tab)
}

test "a click that trembles moves nothing" {
  set_time_limit(8m)
  tab = open_world()
  for at in places { stroke(tab, "Shape", [at, at + vec2(0.15, 0)]) }
  expect tab.is_disabled("Undo")
}

fn hold_down(tab: BrowserTab, key: Str, repeats: Int) {
  tab.key_down(key)
  for _ in 0..repeats { tab.key_repeat(key) }
  tab.key_up(key)
}

test "a drawing can be had back after a key is held down for a few seconds" {
  set_time_limit(8m)
  tab = open_with_five_runways()
  hold_down(tab, "n", 101)
  while runway_count(tab) != 5 {
    expect tab.is_enabled("Undo")
    tab.press("control+z")
  }
}

test "a key that's held down does no more than one that's pressed, but for Undo and Redo" {
  for command in commands.all.filter(command => command.id is not :undo | :redo | :help) {
    pressed = open_tab("/", browser: "pressed {command.keys}")
    held = open_tab("/", browser: "held {command.keys}")
    pressed.press(command.keys)
    hold_down(held, command.keys, 1)
    expect held.screen() == pressed.screen() and undo_all(held) == undo_all(pressed)
  }
}

test "what changes nothing isn't a step, and leaves Redo alone" {
  tab = open_tab("/")
  for key in ["b", "n", "control+z", "b"] { tab.press(key) }
  expect tab.is_enabled("Redo") and undo_all(tab) == 1
}

test "what has been drawn is still there after a reload" {
  set_time_limit(8m)
  tab = open_with_five_runways()
  tab.reload()
  expect runway_count(tab) == 5
}

// The dial shows the heading of each runway.
fn runways_shown(tab: BrowserTab) -> List<Text?> {
  List.filled_by(runway_count(tab), k => {
    tab.attribute(css("#dial line:nth-of-type({k + 1})"), "transform")
  })
}

test "a new visit finds the airspace as it was left, whatever the last change was" {
  set_time_limit(8m)
  tab = open_with_five_runways()
  for change in ["Erase", "control+z", "control+shift+z", "n", "b"] {
    before = runways_shown(tab)
    if change == "Erase" { stroke(tab, "Erase", [vec2(11, 12)]) } else { tab.press(change) }
    visit = open_tab("/")
    expect runways_shown(tab) != before and runways_shown(visit) == runways_shown(tab)
    visit.close()
  }
}

test "two tabs share the airspace, and each can undo what the other did" {
  set_time_limit(8m)
  (first, second) = (open_with_five_runways(), open_tab("/"))
  second.press("b")
  expect runway_count(first) == 1
  first.press("control+z")
  expect runway_count(first) == 5 and runway_count(second) == 5
}

test "after a reload, Undo goes back to the opening airspace" {
  tab = open_tab("/")
  tab.press("b")
  tab.reload()
  expect runway_count(tab) == 1 and undo_all(tab) == 1 and runway_count(tab) == 3
}

test "the page still works if what was saved is damaged, or nothing can be saved" {
  tab = open_blank_tab()
  tab.store(:local, "airspace", `{"routes":[],"holds":[],"runways":[]}`)
  tab.visit("/")
  expect runway_count(tab) == 3 and tab.is_disabled("Undo")
  tab.set_storage_full(true)
  tab.press("b")
  expect runway_count(tab) == 1
  expect tab.is_visible("This browser won't save the airspace, so it will be lost when you leave.")
}

// When a drag takes effect, and where it leaves what was dragged.
import shading { Vec2, direction, random, vec2 }
import test_tabs { BrowserTab, wait }
import ./app
import ./air/layout { Layout }
import ./helpers/clock { open_at_hour, open_world, play_for }
import ./helpers/edits { saved_layout, undo_all }
import ./helpers/on_map { drag_pixels, point_on_map, start_stroke, stroke }
import ./helpers/panels { card, end_of_line, expect_untouched, pick_in_line }

with test_tabs

// Holds the pointer down while time passes, and then gives up by choosing a tool.
fn drag_and_give_up(tab: BrowserTab, tool: Str, from: Vec2) {
  tab.click(tool)
  start_stroke(tab, [from])
  tab.press("p")
  for miles in [F32(3), 6, 9] {
    point_on_map(tab, from + vec2(0, miles))
    wait(100ms)
  }

  tab.press("p")
  tab.press("1")
  tab.pointer_up()
}

test "nobody is sent to a place that a runway was only carried over" {
  set_time_limit(8m)
  tab = open_world()
  play_for(tab, 300ms)
  drag_and_give_up(tab, "Shape", vec2(2.6, 1.5))
  expect_untouched(tab)
}

// These are on a runway, a loop and a route.
const places = [vec2(2.6, 1.5), vec2(-37, 0), Layout.first().routes[3].end().at]

test "whatever the tool, the sky knows nothing of a drag until it's let go" {
  set_time_limit(8m)
  tab = open_world()
  for tool in ["Route", "Loop", "Runway", "Shape", "Erase"] {
    // A drag with the eraser moves the map, so that comes last.
    for from in if tool == "Erase" { places[..1] } else { places[..] } {
      drag_and_give_up(tab, tool, from)
      expect_untouched(tab)
    }
  }
}

test "a click that trembles moves nothing" {
  set_time_limit(8m)
  tab = open_world()
  for at in places { stroke(tab, "Shape", [at, at + vec2(0.15, 0)]) }
  expect tab.is_disabled("Undo")
}

test "a loop that's let go on its neighbor stays in the last place where it fitted" {
  set_time_limit(8m)
  tab = open_at_hour(1)
  drag_pixels(tab, "Shape", [(905, 350), (905, 330)])
  nudged = saved_layout(tab)
  expect nudged.holds[0] != Layout.first().holds[0] and undo_all(tab) == 1
  drag_pixels(tab, "Shape", [(905, 350), (905, 330), (778, 129)])
  expect saved_layout(tab) == nudged and undo_all(tab) == 1
}

// ## A runway that's put back where aircraft are cleared to land on it

// When Tern 42 lands, when the line ends, and whether anything is changing over.
fn plan(tab: BrowserTab) -> (Text, Text, Bool) {
  pick_in_line(tab, "Tern 42")
  (card(tab).lands, end_of_line(tab), tab.screen().contains("Changing over"))
}

const untouched: (Text, Text, Bool) = ("1:23:52", "1:36:02", false)

test "a runway that's pulled away and put back costs no pause, unless it's left two miles off" {
  set_time_limit(8m)
  tab = open_at_hour(1)
  drag_pixels(tab, "Shape", [(632, 360), (688, 360)])
  expect plan(tab).1 == "1:38:22"
  drag_pixels(tab, "Shape", [(688, 360), (646, 360)])
  expect plan(tab) == ("1:31:32", "1:43:42", true)
  for back in [(F32(632), F32(360)), (634, 361)] {
    tab.click("Undo")
    drag_pixels(tab, "Shape", [(688, 360), back])
    expect plan(tab) == untouched
  }
}

test "by whatever way it comes back, it settles if it's within half a mile, and not otherwise" {
  set_time_limit(8m)
  tab = open_at_hour(1)
  tab.press("h")
  (first, grip) = (Layout.first(), vec2(-2.6, 1.5))
  for k, miss in [F32(0), 0.01, 0.2, 0.3, 0.4, 0.47, 0.53, 0.6, 1, 3] {
    away = List.filled_by(1 + k % 3, n => direction(random(k * 9 + n) * 6.3) * (10 + F32(n) * 3))
    back = direction(random(k) * 6.3) * miss
    var at = grip
    for offset in away + [back] {
      stroke(tab, "Shape", [at, grip + offset])
      at = grip + offset
    }

    left = saved_layout(tab)
    if miss < 0.5 {
      expect left == first
    } else {
      expect (left.runways[2].center() - back).length() < 0.02
    }

    tab.press("h")
    expect tab.screen().contains("Changing over") == (miss > 0.5)
    tab.press("h")
    for _ in 0..=away.size { tab.press("control+z") }
    expect tab.is_disabled("Undo")
  }
}

// What a press on the map takes, and what it leaves alone.
import test_tabs { BrowserTab, css, open_tab }
import ./app
import ./air/layout { Layout }
import ./helpers/clock { open_at_hour }
import ./helpers/edits { runway_count, saved_layout, undo_all }
import ./helpers/on_map { drag_pixels }

with test_tabs

// A test's wheel turns over the middle of the map, so the eraser drags this pixel there and back.
fn zoom_all_the_way_in(tab: BrowserTab, x: F32, y: F32) {
  drag_pixels(tab, "Erase", [(x, y), (650, 350)])
  for _ in 0..20 { tab.scroll_by(css("#map"), 0.0, -200.0) }
  drag_pixels(tab, "Erase", [(650, 350), (x, y)])
}

fn routes_and_loops(tab: BrowserTab) -> (Int, Int) {
  layout = saved_layout(tab)
  (layout.routes.size, layout.holds.size)
}

test "zoomed in, a click on a route's dot erases it, and not the loop around it" {
  set_time_limit(8m)
  tab = open_at_hour(1)
  tab.press("h")
  drag_pixels(tab, "Loop", [(1070, 410), (1210, 410)])
  expect routes_and_loops(tab) == (7, 7)
  zoom_all_the_way_in(tab, 1200, 420)
  drag_pixels(tab, "Erase", [(729, 458)])
  expect routes_and_loops(tab) == (6, 7)
}

test "zoomed in, a route can be pulled or erased by any dot, and a loop by its far tip" {
  set_time_limit(8m)
  tab = open_at_hour(1)
  tab.press("h")
  zoom_all_the_way_in(tab, 1000, 392)
  first = Layout.first()
  drag_pixels(tab, "Shape", [(1113, 392), (1113, 492)])
  bent = saved_layout(tab)
  expect bent.routes[0] != first.routes[0] and bent.routes[1..] == first.routes[1..]

  // The map has stayed still, so once that's undone the same pixel is on the route again.
  tab.click("Undo")
  drag_pixels(tab, "Erase", [(1113, 392)])
  expect saved_layout(tab) == Layout { ..first, routes: first.routes[1..] }
  drag_pixels(tab, "Erase", [(953, 183)])
  expect saved_layout(tab) == Layout { ..first, routes: first.routes[1..], holds: first.holds[1..] }
}

test "the faint dots from a route's end to its loop belong to neither" {
  set_time_limit(8m)
  tab = open_at_hour(1)
  tab.press("h")
  zoom_all_the_way_in(tab, 1000, 392)
  drag_pixels(tab, "Erase", [(852, 383)])
  expect tab.is_disabled("Undo")
  drag_pixels(tab, "Erase", [(922, 383)])
  expect routes_and_loops(tab) == (5, 6)
}

test "the lights that lead in to a runway aren't part of it, and the last runway can't be erased" {
  set_time_limit(8m)
  tab = open_at_hour(1)
  refusal = "The airport needs a runway. Draw another before you erase this one."
  drag_pixels(tab, "Erase", [(693, 325)])
  expect tab.is_disabled("Undo") and not tab.is_visible(refusal)
  tab.press("b")
  drag_pixels(tab, "Erase", [(632, 360)])
  expect runway_count(tab) == 1 and tab.is_visible(refusal)
  expect undo_all(tab) == 1
}

test "a right click changes nothing that can be dragged, whatever the tool" {
  set_time_limit(8m)
  tab = open_tab("/")
  for tool in ["Route", "Loop", "Runway", "Shape", "Erase"] {
    tab.click(tool)
    before = tab.screen()
    for (target, x, y) in [(css("#map"), 930.0, 400.0), (css("#dial"), 0.0, 40.0)] {
      tab.point_at(target, x, y)
      tab.right_click(target)
      expect tab.screen() == before
    }
  }
}

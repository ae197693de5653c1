// A runway that's put back where aircraft are cleared to land on it.
import shading { direction, random, vec2 }
import test_tabs { BrowserTab }
import ./app
import ./air/layout { Layout }
import ./helpers/clock { open_at_hour }
import ./helpers/edits { saved_layout }
import ./helpers/on_map { drag_pixels, stroke }
import ./helpers/panels { card, end_of_line, pick_in_line }

with test_tabs

// When Tern 42 lands, when the line ends, and whether anything is changing over.
fn plan(tab: BrowserTab) -> (Text, Text, Bool) {
  pick_in_line(tab, "Tern 42")
  (card(tab).lands, end_of_line(tab), tab.screen().contains("Changing over"))
}

const untouched: (Text, Text, Bool) = ("1:23:52", "1:36:02", false)

test "a runway that's pulled away and put back costs no pause, unless it's left two miles off" {
  set_time_limit(8m)
  tab = open_at_hour(1)
  drag_pixels(tab, "Shape", [(632, 360), (688, 360)])
  expect plan(tab).1 == "1:38:22"
  drag_pixels(tab, "Shape", [(688, 360), (646, 360)])
  expect plan(tab) == ("1:31:32", "1:43:42", true)
  for back in [(F32(632), F32(360)), (634, 361)] {
    tab.click("Undo")
    drag_pixels(tab, "Shape", [(688, 360), back])
    expect plan(tab) == untouched
  }
}

test "by whatever way it comes back, it settles if it's within half a mile, and not otherwise" {
  set_time_limit(8m)
  tab = open_at_hour(1)
  tab.press("h")
  (first, grip) = (Layout.first(), vec2(-2.6, 1.5))
  for k, miss in [F32(0), 0.01, 0.2, 0.3, 0.4, 0.47, 0.53, 0.6, 1, 3] {
    away = List.filled_by(1 + k % 3, n => direction(random(k * 9 + n) * 6.3) * (10 + F32(n) * 3))
    back = direction(random(k) * 6.3) * miss
    var at = grip
    for offset in away + [back] {
      stroke(tab, "Shape", [at, grip + offset])
      at = grip + offset
    }

    left = saved_layout(tab)
    if miss < 0.5 {
      expect left == first
    } else {
      expect (left.runways[2].center() - back).length() < 0.02
    }

    tab.press("h")
    expect tab.screen().contains("Changing over") == (miss > 0.5)
    tab.press("h")
    for _ in 0..=away.size { tab.press("control+z") }
    expect tab.is_disabled("Undo")
  }
}

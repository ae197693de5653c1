// A runway that's put back where aircraft are cleared to land on it.
import test_tabs { BrowserTab }
import ./app
import ./call_in { end_of_line, landing_time, open_at_hour }
import ./looking { drag_pixels, pick_in_line }

with test_tabs

// When Tern 42 lands, when the line ends, and whether anything is changing over.
fn plan(tab: BrowserTab) -> (Text, Text, Bool) {
  pick_in_line(tab, "Tern 42")
  (landing_time(tab), end_of_line(tab), tab.screen().contains("Changing over"))
}

const untouched: (Text, Text, Bool) = ("1:23:52", "1:36:02", false)

test "a runway that's pulled away and put back costs no pause, unless it's left two miles off" {
  set_time_limit(8m)
  tab = open_at_hour(1)
  drag_pixels(tab, "Shape", [(632, 360), (688, 360)])
  expect plan(tab).1 == "1:38:22"
  drag_pixels(tab, "Shape", [(688, 360), (646, 360)])
  expect plan(tab) == ("1:31:32", "1:43:42", true)
  for back in [(F32(632), F32(360)), (634, 361)] {
    tab.click("Undo")
    drag_pixels(tab, "Shape", [(688, 360), back])
    expect plan(tab) == untouched
  }
}

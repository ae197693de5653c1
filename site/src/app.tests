import test_tabs { BrowserTab, TestColor, css, open_blank_tab, open_tab, wait }

with test_tabs

// The window is 500 pixels high, so a mile is five pixels, and the airport is at (500, 250).
fn open_world() -> BrowserTab {
  tab = open_blank_tab()
  tab.add_gpu()
  tab.resize(1000, 500)
  tab.visit("/")
  wait(50ms)
  tab
}

fn color_on_map(tab: BrowserTab, x: F32, y: F32) -> TestColor {
  tab.color_at(css("#map"), F64(500 + x * 5), F64(250 + y * 5))
}

test "a browser with no GPU is told what it needs" {
  expect open_tab("/").is_visible("This page needs a browser that has WebGPU.")
}

test "the sea catches the sunset, and the fields are dark" {
  set_time_limit(3m)
  tab = open_world()
  (sea, fields) = (color_on_map(tab, -80, 40), color_on_map(tab, 60, -45))
  expect sea.b > sea.r > sea.g and sea.b > 45
  expect 10 < fields.b < 40
}

test "the runway in use is green where aircraft touch down, and red at its far end" {
  set_time_limit(3m)
  tab = open_world()
  (threshold, far_end) = (color_on_map(tab, 3.5, 0.56), color_on_map(tab, -3.5, 0.56))
  expect threshold.g > threshold.r + 40 and far_end.r > far_end.g + 40
}

// The map can be worked without a pointer.
import test_tabs { BrowserTab, css, open_tab }
import ./app

with test_tabs

fn press_all(tab: BrowserTab, keys: [Str]) {
  for key in keys { tab.press(key) }
}

test "a runway can be drawn with the keyboard alone" {
  tab = open_tab("/")
  press_all(tab, ["3", "tab", "enter", "right", "right", "right", "right", "enter"])
  expect tab.texts(css("#runway")) == ["09"]
}

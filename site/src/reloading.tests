// Undo and Redo go on where they left off, after a reload or in a new tab.
import test_tabs { BrowserTab }
import ./app
import ./editing { open_with_five_runways, runway_count }
import ./looking { saved_layout }

with test_tabs

test "a drawing that was wiped by mistake can be had back after a reload" {
  set_time_limit(8m)
  tab = open_with_five_runways()
  drawing = saved_layout(tab)
  tab.press("b")
  tab.reload()
  expect runway_count(tab) == 1
  tab.click("Undo")
  expect runway_count(tab) == 5 and saved_layout(tab) == drawing
  expect drawing.routes.size == 6 and drawing.holds.size == 6
  tab.click("Redo")
  expect runway_count(tab) == 1
}

test "what's undone between two reloads can be redone" {
  set_time_limit(8m)
  tab = open_with_five_runways()
  tab.reload()
  tab.click("Undo")
  expect runway_count(tab) == 4
  tab.reload()
  expect runway_count(tab) == 4
  tab.click("Redo")
  expect runway_count(tab) == 5
}

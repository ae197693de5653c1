// What a reload or another tab finds: the airspace, and its steps of Undo and Redo.
import shading { vec2 }
import test_tabs { BrowserTab, css, open_blank_tab, open_tab }
import ./app
import ./air/layout { Layout }
import ./helpers/clock { clock_seconds, open_at_hour }
import ./helpers/edits { open_with_five_runways, runway_count, saved_layout, undo_all }
import ./helpers/on_map { stroke }
import ./helpers/panels { Card, called, card, pick_in_line, picked, swing_wind_to, wind_and_runway }

with test_tabs

// ## The airspace

test "what has been drawn is still there after a reload" {
  set_time_limit(8m)
  tab = open_with_five_runways()
  tab.reload()
  expect runway_count(tab) == 5
}

// The dial shows the heading of each runway.
fn runways_shown(tab: BrowserTab) -> List<Text?> {
  List.filled_by(runway_count(tab), k => {
    tab.attribute(css("#dial line:nth-of-type({k + 1})"), "transform")
  })
}

test "a new visit finds the airspace as it was left, whatever the last change was" {
  set_time_limit(8m)
  tab = open_with_five_runways()
  for change in ["Erase", "control+z", "control+shift+z", "n", "b"] {
    before = runways_shown(tab)
    if change == "Erase" { stroke(tab, "Erase", [vec2(11, 12)]) } else { tab.press(change) }
    visit = open_tab("/")
    expect runways_shown(tab) != before and runways_shown(visit) == runways_shown(tab)
    visit.close()
  }
}

test "two tabs share the airspace, and each can undo what the other did" {
  set_time_limit(8m)
  (first, second) = (open_with_five_runways(), open_tab("/"))
  second.press("b")
  expect runway_count(first) == 1
  first.press("control+z")
  expect runway_count(first) == 5 and runway_count(second) == 5
}

test "the clock, the wind, the traffic and a call aren't saved" {
  set_time_limit(8m)
  tab = open_at_hour(1)
  pick_in_line(tab, "Condor 45")
  tab.click("Call in")
  swing_wind_to(tab, 60)
  expect card(tab) is Card { runway: "06", lands: "1:26:12", .. }
  expect tab.is_visible("The call made it land 6:50 sooner.")
  tab.type("Traffic", "80")
  expect tab.is_visible("80 arrivals an hour")

  tab.reload()
  expect clock_seconds(tab) == 0 and wind_and_runway(tab) == ["240°", "24"]
  expect tab.is_visible("47 arrivals an hour") and picked(tab) == [] and called(tab) == []
}

// ## Its steps

test "a change that was made before a reload is still one step of Undo" {
  tab = open_tab("/")
  tab.press("b")
  tab.reload()
  expect runway_count(tab) == 1 and undo_all(tab) == 1 and runway_count(tab) == 3
}

test "a drawing that was wiped by mistake can be had back after a reload" {
  set_time_limit(8m)
  tab = open_with_five_runways()
  drawing = saved_layout(tab)
  tab.press("b")
  tab.reload()
  expect runway_count(tab) == 1
  tab.click("Undo")
  expect runway_count(tab) == 5 and saved_layout(tab) == drawing
  expect drawing.routes.size == 6 and drawing.holds.size == 6
  tab.click("Redo")
  expect runway_count(tab) == 1
}

test "what's undone between two reloads can be redone" {
  set_time_limit(8m)
  tab = open_with_five_runways()
  tab.reload()
  tab.click("Undo")
  expect runway_count(tab) == 4
  tab.reload()
  expect runway_count(tab) == 4
  tab.click("Redo")
  expect runway_count(tab) == 5
}

// A plain model of one tab's steps: every airspace in a row, and which of them is on the map.
type Steps { row: List<Layout> = [Layout.first()], at: Int = 0 }

fn Steps.shown(self) -> Layout { @row[@at] }

fn Steps.change_to(edit self, next: Layout) {
  if next != @shown() { self = Steps { row: @row[..=@at] + [next], at: @at + 1 } }
}

// Ten steps are kept each way, and behind the oldest comes the opening flower.
fn Steps.after_reload(self) -> Steps {
  var steps = Steps {}
  for layout in @row[max(@at - 10, 0)..=@at] { steps.change_to(layout) }
  Steps { ..steps, row: steps.row + @row[@at + 1..min(@at + 11, @row.size)] }
}

type Presses = Int where 1 <= it <= 12
type Deed = new_flowers(Presses) | blank_sky | undo(Presses) | redo(Presses) | reload | new_tab

// Two tabs of one browser, what the model says of each, and the steps that a new one should get.
type Desk { tabs: List<BrowserTab>, steps: List<Steps>, of_last_change: Steps = Steps {} }

fn open_desk() -> Desk {
  Desk { tabs: [open_tab("/"), open_tab("/")], steps: [Steps {}, Steps {}] }
}

fn Desk.press(edit self, k: Int, key: Str) {
  edit steps = @steps[k]
  before = copy steps.shown()
  @tabs[k].press(key)
  match key {
    "control+z" => steps.at = max(steps.at - 1, 0)
    "control+shift+z" => steps.at = min(steps.at + 1, steps.row.size - 1)
    else => steps.change_to(saved_layout(@tabs[k]))
  }

  expect saved_layout(@tabs[k]) == steps.shown()
  if steps.shown() == before { return }
  @of_last_change = steps
  @steps[1 - k].change_to(@of_last_change.shown())
}

fn Desk.take_turn(edit self, k: Int, deed: Deed) {
  match deed {
    :new_flowers(presses) => for _ in 0..presses { @press(k, "n") }
    :blank_sky => @press(k, "b")
    :undo(presses) => for _ in 0..presses { @press(k, "control+z") }
    :redo(presses) => for _ in 0..presses { @press(k, "control+shift+z") }
    :reload => {
      @tabs[k].reload()
      @steps[k] = @steps[k].after_reload()
    }
    :new_tab => {
      @tabs[k].close()
      (@tabs[k], @steps[k]) = (open_tab("/"), @of_last_change.after_reload())
    }
  }

  for n, steps in @steps {
    expect runway_count(@tabs[n]) == steps.shown().runways.size
    expect @tabs[n].is_enabled("Undo") == (steps.at > 0)
    expect @tabs[n].is_enabled("Redo") == (steps.at < steps.row.size - 1)
  }
}

// Goes to the last step and then to the first, so that each is compared with the model's.
fn Desk.walk_all_steps(edit self, k: Int) {
  while @tabs[k].is_enabled("Redo") { @take_turn(k, :redo(1)) }
  while @tabs[k].is_enabled("Undo") { @take_turn(k, :undo(1)) }
}

test "whatever two tabs do, a reload or a new tab has the steps that it should" (
  turns: [(Bool, Deed); 6],
) {
  set_time_limit(8m)
  var desk = open_desk()
  for (is_second, deed) in turns {
    desk.take_turn(if is_second { 1 } else { 0 }, deed)
  }

  desk.take_turn(0, :reload)
  desk.walk_all_steps(0)
}

test "a long history keeps ten steps each way, through any number of reloads" {
  set_time_limit(8m)
  var desk = open_desk()
  for deed in [Deed.new_flowers(12), :new_flowers(12), :undo(12), :reload, :reload] {
    desk.take_turn(0, deed)
  }

  desk.take_turn(1, :new_tab)
  expect desk.steps.all(steps => steps.at == 11 and steps.row.size == 22)
  desk.walk_all_steps(1)
}

test "a tab that's reloaded keeps its own steps, though another made the last change" {
  var desk = open_desk()
  for deed in [Deed.new_flowers(3), :undo(3)] { desk.take_turn(1, deed) }
  desk.take_turn(0, :reload)
  expect desk.steps[0].at == 6
  desk.walk_all_steps(0)
}

// ## Storage that's damaged or full

test "the page still works if what was saved is damaged, or nothing can be saved" {
  tab = open_blank_tab()
  tab.store(:local, "airspace", `{"routes":[],"holds":[],"runways":[]}`)
  tab.visit("/")
  expect runway_count(tab) == 3 and tab.is_disabled("Undo")
  tab.set_storage_full(true)
  tab.press("b")
  expect runway_count(tab) == 1
  expect tab.is_visible("This browser won't save the airspace, so it will be lost when you leave.")
}

// The airspace of one runway, just as the page saved it before it kept any steps.
const old_save = `{"routes":[],"holds":[],"runways":[{"from":[0,0],"to":[7,0]}]}`

test "an airspace opens without its steps, whether they're missing or damaged" {
  no_runway = `{"routes":[],"holds":[],"runways":[]}`
  unflyable = "\{\"behind\":[{no_runway}],\"shown\":{old_save},\"ahead\":[{old_save}]}"
  for k, steps in [none, some("[1, 2"), `{"behind":[]}`, unflyable] {
    tab = open_blank_tab(browser: "browser {k}")
    tab.store(:local, "airspace", old_save)
    tab.store(:local, "steps", steps)
    tab.store(:session, "steps", steps)
    tab.visit("/")
    expect runway_count(tab) == 1 and tab.is_disabled("Redo")
    expect undo_all(tab) == 1 and saved_layout(tab) == Layout.first()
  }
}

test "if the airspace is damaged and its steps aren't, Undo brings it back" {
  tab = open_tab("/")
  tab.press("b")
  tab.store(:local, "airspace", "[1, 2", is_heard: false)
  tab.reload()
  expect runway_count(tab) == 3
  tab.click("Undo")
  expect runway_count(tab) == 1
}

// Leaves under a kilobyte of the five megabytes that Chromium allows, which won't hold a flower.
fn fill_storage(tab: BrowserTab) {
  used = tab.stored_keys(:local).sum(key => tab.stored(:local, key)?.size else 0)
  tab.store(:local, "filler", "x".repeat(5 * 1024 * 1024 - used - 1000))
}

test "the steps give up their room to the airspace" {
  set_time_limit(8m)
  tab = open_with_five_runways()
  drawing = saved_layout(tab)
  tab.press("b")
  fill_storage(tab)
  tab.press("control+z")
  expect saved_layout(tab) == drawing and tab.stored(:local, "steps") is none
  expect not tab.screen().contains("won't save")
  visit = open_tab("/")
  expect runway_count(visit) == 5 and visit.is_disabled("Redo")

  // A tab's own steps have room of their own.
  tab.reload()
  expect runway_count(tab) == 5 and tab.is_enabled("Redo")
}

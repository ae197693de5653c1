// Whatever someone does with the page's tools while aircraft are in the air, the rules hold.
import json
import shading { Vec2, direction, vec2 }
import extra/undo
import ./foresight { expect_to_fly_as_foreseen }
import ./hold { Hold }
import ./layout { Layout }
import ./parts
import ./saved { SavedLayout }
import ./sketch
import ./watch { Notebook }
import ./world { World }

type Spot = (i8, i8)

// A spot picked at random is seldom where a loop has been, so `redraw_hold` and `pull_hold` aim at
// the loop of an aircraft that's in the air, and miss it by up to eight miles each way.
// `pull_runway` takes the one that's in use, by up to sixteen.
type Meddling =
  | draw_route(Spot, Spot, Spot)
  | draw_hold(Spot, Spot)
  | draw_runway(Spot, Spot)
  | drag(Spot, Spot)
  | erase(Spot)
  | redraw_hold(aircraft: u8, miss: Spot)
  | pull_hold(aircraft: u8, miss: Spot)
  | pull_runway(Spot)
  | undo
  | redo
  | blank_sky
  | new_flower(u8)
  | swing_wind(u8)
  | reorder(Bool)
  | call_in(aircraft: u8)
  | withdraw_call
  | give_lap(aircraft: u8)

// The world and the airspace, as the page holds them, and a spotter who watches.
type Evening {
  world: World = World.first(),
  layout: Layout = Layout.first(),
  history: undo.History<Layout> = undo.History<Layout>.new(100),
  notebook: Notebook = Notebook {},
}

fn on_map(spot: Spot) -> Vec2 { vec2(F32(spot.0), F32(spot.1)) / 2 }

fn Evening.meddle(edit self, meddling: Meddling) {
  match meddling {
    :undo => @history.undo(edit @layout)
    :redo => @history.redo(edit @layout)
    :swing_wind(turn) => @world.wind.bearing = F32(turn) / 256 * 360
    :reorder(is_on) => @world.tower.set_reordering(is_on)
    :call_in(aircraft) => {
      open = @world.tower.line.open_arrivals()
      if open.is_empty() { return }
      ticket = open[aircraft % open.size].ticket
      expect @world.tower.call_in(ticket) == @world.tower.is_reordering
    }
    :withdraw_call => @world.tower.withdraw_call()
    :give_lap(aircraft) => {
      open = @world.tower.line.open_arrivals()
      if open.is_empty() { return }
      ticket = open[aircraft % open.size].ticket
      @notebook.ask_for_lap(edit @world, ticket)
    }
    else => {
      // An edit that's refused changes nothing, and the evening goes on.
      next = edited(@layout, meddling, @world) catch sketch.Refusal(_) { return }
      @history.record(replace(edit @layout, next else return))
      if meddling is :draw_runway(_, _) {
        @world.favor(@layout.runways[@layout.runways.size - 1].approaches()[0])
      }
    }
  }

  // The page does this at each frame, even if no time passes.
  @world.choose_runway(@layout)
}

fn edited(take layout: Layout, meddling: Meddling, world: World) -> Layout? {
  match meddling {
    :draw_route(a, b, c) => sketch.add_route(edit layout, [a, b, c].map(on_map))
    :draw_hold(a, b) => sketch.add_hold(edit layout, [a, b].map(on_map))
    :draw_runway(a, b) => sketch.add_runway(edit layout, [a, b].map(on_map))
    :drag(from, to) => {
      part = try parts.part_near(layout, on_map(from), 99)
      return pulled(layout, part, on_map(from), on_map(to), world)
    }
    :erase(at) => parts.erase(edit layout, try parts.part_near(layout, on_map(at), 99))
    :redraw_hold(aircraft, miss) => {
      flown = try erase_loop_of(edit layout, world, aircraft)
      fix = flown.fix + on_map(miss) / 8
      sketch.add_hold(edit layout, [fix, fix + direction(flown.outward) * flown.length])
    }
    :pull_hold(aircraft, miss) => {
      flown = try erase_loop_of(edit layout, world, aircraft)
      from = (try layout.holds.first()).center()
      return parts.dragged(layout, :hold(0), from, flown.center() + on_map(miss) / 8)
    }
    :pull_runway(pull) => {
      in_use = layout.runways.find(world.tower.approach.runway) else panic("it's not on the map")
      return pulled(layout, :runway(in_use), Vec2.zero(), on_map(pull) / 4, world)
    }
    :blank_sky => return Layout.blank(world.tower.approach.runway)
    :new_flower(seed) => return Layout.random_flower(seed)
    :undo | :redo | :swing_wind(_) | :reorder(_) | :call_in(_) | :withdraw_call | :give_lap(_) =>
      panic("this isn't an edit")
  }

  layout
}

fn pulled(layout: Layout, part: parts.Part, from: Vec2, to: Vec2, world: World) -> Layout? {
  parts.settled(try parts.dragged(layout, part, from, to), part, world.tower.cleared_runways())
}

// Returns the aircraft's loop, which may have been erased already.
fn erase_loop_of(edit layout: Layout, world: World, aircraft: u8) -> Hold? {
  flights = world.tower.flights.values()
  if flights.is_empty() { return none }
  flown = flights[aircraft % flights.size].hold
  if layout.holds.find(flown) is some(k) { parts.erase(edit layout, :hold(k)) }
  flown
}

fn Evening.watch(edit self, seconds: Int) { @notebook.watch(edit @world, @layout, seconds) }

// The meddling begins once there are aircraft at every stage, and each step is followed by a wait.
fn meddled_evening(steps: [(Meddling, Int)]) -> Notebook {
  var evening = Evening {}
  evening.world.demand = 80
  evening.watch(3000)
  for (meddling, seconds) in steps {
    evening.meddle(meddling)
    expect_own_levels(evening.layout.holds)
    expect_to_read_back(evening.layout)
    evening.watch(seconds)
  }

  expect_to_fly_as_foreseen(evening.world.tower)
  evening.world.demand = 0
  evening.watch(4 * 3600)
  expect evening.notebook.touchdowns.size == evening.notebook.came.size
  expect evening.world.tower.stacks.berths.is_empty()
  evening.notebook
}

// Only a loop that has gone can share its levels with one that's there.
fn expect_own_levels(holds: [Hold]) {
  for k, hold in holds {
    expect holds[..k].all(other => not other.footprint().overlaps(hold.footprint()))
  }
}

fn expect_to_read_back(layout: Layout) {
  expect json.decode<SavedLayout>(json.encode(SavedLayout(layout))).layout() == layout
}

test "meddling breaks no rule, and strands nobody" (steps: [(Meddling, u8); 12]) {
  set_time_limit(3m)
  _ = meddled_evening(steps.map(((meddling, wait)) => (meddling, Int(wait) * 2)))
}

type AboutRunways = Meddling
  where it is :draw_runway(_, _) | :pull_runway(_) | :undo | :swing_wind(_)

test "nor does meddling with the runways alone" (steps: [(AboutRunways, u8); 12]) {
  set_time_limit(3m)
  _ = meddled_evening(steps.map(((meddling, wait)) => (meddling, Int(wait) * 2)))
}

test "nor does calling aircraft in between the changes" (steps: [(u8, Meddling, u8); 6]) {
  set_time_limit(3m)
  _ = meddled_evening(steps.flat_map(((aircraft, meddling, wait)) => {
    [(Meddling.call_in(aircraft), Int(wait)), (meddling, Int(wait) * 2)]
  }))
}

type AboutPlans = Meddling
  where it is :swing_wind(_) | :pull_runway(_) | :reorder(_) | :call_in(_) | :withdraw_call

test "nor does giving laps, which are flown however the plan changes" (
  steps: [(u8, AboutPlans, u8); 8],
) {
  set_time_limit(3m)
  _ = meddled_evening(steps.flat_map(((aircraft, meddling, wait)) => {
    [(Meddling.give_lap(aircraft), Int(wait % 2) * wait), (meddling, Int(wait))]
  }))
}

test "nor does giving a lap to everyone who comes, in the heaviest traffic" {
  set_time_limit(3m)
  var evening = Evening {}
  evening.world.demand = 80
  for _ in 0..3 * 60 {
    evening.watch(60)
    for arrival in evening.world.tower.line.open_arrivals() {
      evening.notebook.ask_for_lap(edit evening.world, arrival.ticket)
    }
  }

  evening.world.demand = 0
  evening.watch(8 * 3600)
  notebook = evening.notebook
  expect notebook.laps_due.size == notebook.touchdowns.size == notebook.came.size
  expect notebook.came.size > 60
}

test "nor does a long evening of it, in which each change has time to work through" {
  set_time_limit(3m)
  steps: List<Meddling> = [
    :blank_sky,
    :redraw_hold(0, (0, 0)),
    :undo,
    :undo,
    :draw_runway((20, -20), (40, -10)),
    :undo,
    :redo,
    :new_flower(1),
    :pull_hold(9, (20, -20)),
    :new_flower(2),
    :swing_wind(10),
    :undo,
  ]

  notebook = meddled_evening(steps.map(meddling => (meddling, 1200)))
  expect notebook.touchdowns.size > 200 and notebook.changeovers().size >= 6
}

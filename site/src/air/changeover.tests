// How long the string pauses when it moves from one runway to another.
import math { tau }
import shading { Vec2, vec2 }
import ./evenings { at, end_of_line, held_and_watched, held_world, hour, swing_wind, ticket_of }
import ./layout { Layout }
import ./parts
import ./path { Path, Pose }
import ./runway { Approach, Runway }
import ./sketch
import ./watch { Notebook, final_of, miles_between }
import ./world { World }

fn runway_24() -> Approach { World.first().tower.approach }

// The opening airspace, with runway 24 pulled this many miles along its own line and across it.
fn with_24_pulled(ahead: F32, aside: F32) -> Layout {
  forward = runway_24().threshold.forward()
  pull = forward * ahead + forward.perpendicular() * aside
  parts.dragged(Layout.first(), :runway(2), Vec2.zero(), pull) else panic("it didn't fit")
}

test "when runway 24 is pulled eight miles ahead, its two finals are never flown at once" {
  (first, pulled) = (Layout.first(), with_24_pulled(8, 0))
  var world = held_world(0)
  for second in 0..2 * hour {
    world.tick(if second < hour { first } else { pulled })
    on_final = world.tower.flights.values().filter(flight => flight.leg.stage == :on_final)
    expect on_final.all(flight => flight.approach == on_final[0].approach)
  }

  expect world.tower.live_approaches() == [pulled.runways[2].approaches()[0]]
}

fn pauses_after_pull(ahead: F32, aside: F32) -> List<Int> {
  var (world, notebook) = held_and_watched(hour)
  notebook.watch(edit world, with_24_pulled(ahead, aside), hour)
  notebook.changeovers()
}

test pauses_after_pull {
  8, 0  => [520]
  8, 1  => [520]
  8, -1 => [520]
  8, 3  => [200]
  8, -3 => [200]
  24, 0 => [200]
}

fn pauses_after_swing(bearing: F32) -> List<Int> {
  var (world, notebook) = held_and_watched(hour)
  world.wind.bearing = bearing
  notebook.watch(edit world, Layout.first(), hour)
  notebook.changeovers()
}

test pauses_after_swing {
  60  => [200]
  300 => [200]
}

// Draws and favors a runway whose final crosses the middle of 24's at a right angle, this far from
// its own threshold. It comes from the side that's away from runway 30's.
fn draw_across_24(edit world: World, miles_to_go: F32) -> Layout {
  middle = runway_24().threshold.ahead(-10.5)
  threshold = Pose { ..middle, heading: middle.heading - tau / 4 }.ahead(miles_to_go)
  var layout = Layout.first()
  sketch.add_runway(edit layout, [threshold.at, threshold.ahead(7).at])
  world.favor(layout.runways[3].approaches()[0])
  layout
}

test "a final that crosses the old one waits for that to empty" {
  var (world, notebook) = held_and_watched(hour)
  layout = draw_across_24(edit world, 10.5)
  notebook.watch(edit world, layout, hour)
  expect notebook.changeovers() == [520]
}

test "a pull that's undone while paused costs nothing" {
  var (world, notebook) = held_and_watched(hour)
  end = end_of_line(world)
  world.choose_runway(with_24_pulled(8, 0))
  expect end_of_line(world) != end
  world.choose_runway(Layout.first())
  expect end_of_line(world) == end
  notebook.watch(edit world, Layout.first(), hour)
  expect notebook.changeovers().is_empty()
}

test "nor does any other, even while an earlier pull is working through" (
  pulls: [(i8, i8); 2],
  wait: u8,
) {
  [kept, undone] = pulls.map(((ahead, aside)) => with_24_pulled(F32(ahead) / 4, F32(aside) / 16))
    else panic("there are two pulls")
  var world = held_world(hour)
  for _ in 0..=Int(wait) * 5 { world.tick(kept) }
  end = end_of_line(world)
  for layout in [undone, kept] { world.choose_runway(layout) }
  expect end_of_line(world) == end
}

// Pulls a runway until its middle is at a place, and lets go of it as the page does.
fn let_go_at(edit layout: Layout, edit world: World, k: Size, middle: Vec2) {
  from = layout.runways[k].center()
  pulled = parts.dragged(layout, :runway(k), from, middle) else panic("it didn't fit")
  layout = parts.settled(pulled, :runway(k), world.tower.cleared_runways())
  world.choose_runway(layout)
}

// The model keeps each runway's past places by its position in the list, and not by its shape. The
// three start with one middle, and each pull ends within a mile of that, or far away.
test "a runway settles on the nearest place within half a mile where it's still awaited" (
  pulls: [(u8, (i8, i8), Bool, u8); 10],
) {
  set_time_limit(3m)
  var (world, notebook) = held_and_watched(hour)
  var layout = Layout.first()
  var places: List<List<Runway>> = layout.runways.map(runway => [runway])
  for (which, (x, y), is_far, wait) in pulls {
    (k, middle) = (min(Int(which % 6), 2), vec2(F32(x), F32(y)) / (if is_far { 4 } else { 180 }))
    tower = copy world.tower
    awaited = places[k].filter(place => tower.flights.any((ticket, flight) => {
      flight.approach.runway == place
        and tower.place_of(ticket) is some(n)
        and n < tower.line.cleared
    }))

    let_go_at(edit layout, edit world, k, middle)
    runway = layout.runways[k]
    miles = awaited.map(place => (place.center() - middle).length()).min() else 99
    if miles < 0.499 {
      expect awaited.has(runway) and (runway.center() - middle).length() < miles + 0.001
    } else if miles > 0.501 {
      expect (runway.center() - middle).length() < 0.001
    }

    places[k].push(runway)
    notebook.watch(edit world, layout, Int(wait) * 3)
  }
}

test "of two places that are both in reach it takes the nearer, and one is forgotten once it's empty" {
  var (world, notebook) = held_and_watched(hour)
  var layout = Layout.first()
  let_go_at(edit layout, edit world, 2, vec2(0.7, 0))
  (first, second) = (runway_24().runway, layout.runways[2])
  while cleared_for_runway_in_use(world) == 0 { notebook.watch(edit world, layout, 1) }
  for (x, place) in [(F32(0.3), first), (F32(0.4), second), (F32(0.3), first)] {
    let_go_at(edit layout, edit world, 2, vec2(x, 0))
    expect layout.runways[2] == place and world.tower.approach.runway == place
  }

  // Tern 41 is the last for the first place, and lands at 1:22:52. Then it's only rolling out.
  let_go_at(edit layout, edit world, 2, second.center())
  notebook.watch(edit world, layout, at(1, 22, 51) - world.now())
  for place in [first, second] {
    var trial = copy world, pulled = copy layout
    let_go_at(edit pulled, edit trial, 2, vec2(0.3, 0))
    expect pulled.runways[2] == place
    notebook.watch(edit world, layout, 1)
  }
}

test "the only runway of a blank sky settles too" {
  var world = held_world(hour)
  var layout = Layout.blank(runway_24().runway)
  world.choose_runway(layout)
  for x in [F32(8), 0.3] { let_go_at(edit layout, edit world, 0, vec2(x, 0)) }
  expect layout.runways == [runway_24().runway] and world.tower.minutes_changing_over() is none
}

test "a runway doesn't settle onto its twin, where aircraft are cleared for that" {
  var world = held_world(hour)
  var layout = Layout.first()
  layout.runways.push(with_24_pulled(0, 8).runways[2])
  let_go_at(edit layout, edit world, 3, vec2(0.3, 0))
  expect (layout.runways[3].center() - vec2(0.3, 0)).length() < 0.001
}

test "a final is kept clear even once its runway has been erased" {
  var (world, notebook) = held_and_watched(hour)
  var layout = draw_across_24(edit world, 10.5)
  parts.erase(edit layout, :runway(2))
  notebook.watch(edit world, layout, hour)
  expect notebook.changeovers() == [520]
}

fn cleared_for_runway_in_use(world: World) -> Int {
  tower = world.tower
  cleared = tower.line.slots[..tower.line.cleared]
  cleared.count(slot => tower.flights[slot.arrival.ticket].approach == tower.approach)
}

// After a delay, this changes to runway 30 until someone is cleared for it, and then to one whose
// final is close only to 24's. It returns how many were cleared, the seconds from the last landing
// on 24 to the first on the new runway, and those from the last on 30.
fn by_way_of_30(delay: Int) -> (Int, Int, Int) {
  var (world, notebook) = held_and_watched(hour)
  notebook.watch(edit world, Layout.first(), delay)
  swing_wind(edit world, 300)
  while cleared_for_runway_in_use(world) == 0 { notebook.watch(edit world, Layout.first(), 1) }
  (cleared, final_30) = (cleared_for_runway_in_use(world), final_of(world.tower.approach))

  layout = draw_across_24(edit world, 1)
  (final_24, final) = (final_of(runway_24()), final_of(world.tower.approach))
  expect miles_between(final, final_24) < 2 < miles_between(final, final_30)
  notebook.watch(edit world, layout, hour)
  first = notebook.touchdowns.first_where(seen => seen.final == final) else panic("none landed")
  (cleared, first.second - last_on(final_24, notebook), first.second - last_on(final_30, notebook))
}

fn last_on(final: Path, notebook: Notebook) -> Int {
  notebook.touchdowns.last_where(seen => seen.final == final)?.second else panic("none landed")
}

// An aircraft that leaves its loop clears all who are ahead of it, so the delay decides how many.
test by_way_of_30 {
  60  => (1, 520, 320)
  900 => (2, 520, 260)
  420 => (3, 560, 200)
  0   => (4, 630, 200)
}

test "a changeover is counted down to the last landing on the old runway" {
  var (world, notebook) = held_and_watched(hour)
  expect world.tower.minutes_changing_over() is none
  swing_wind(edit world, 60)

  // Tern 41 lands on 24 at 1:22:52.
  countdown: List<(Int, Int?)> = [(0, 23), (51, 23), (1, 22), (1319, 1), (1, none)]
  for (seconds, minutes) in countdown {
    notebook.watch(edit world, Layout.first(), seconds)
    expect world.tower.minutes_changing_over() == minutes
  }

  expect world.now() == at(1, 22, 52) and world.tower.line.latest?.lands_at == world.now()
  tern = world.tower.flights[ticket_of("Tern 41", world)]
  expect tern.leg.stage == :landed and tern.approach == runway_24()
}

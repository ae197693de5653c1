// A spotter with a notebook. It checks the rules against where the aircraft really are, and doesn't
// look at the line, the stacks or their table of gaps.
import shading { Vec2, direction }
import ../rules/wake { Weight }
import ./fan
import ./flight { Flight }
import ./hold { Hold }
import ./layout { Layout }
import ./path { Path }
import ./runway { Approach }
import ./world { World }

// By leader and then by follower, from light to heavy.
const required_gaps = [[60, 60, 60], [110, 60, 60], [180, 120, 80]]
const required_pause = 200
const required_pause_if_close = 520

// `final` is the line that it came down, and `roll` is the way that it ran along the ground.
pub data Touchdown { second: Int, weight: Weight, final: Path, roll: Path, wait: Int }

// `came` has every ticket, in the order that its aircraft was first seen. The maps are keyed by
// ticket. `laps_due` counts down from what each aircraft that was given a lap has to begin.
pub data Notebook {
  came: List<Int> = [],
  touchdowns: List<Touchdown> = [],
  laps: Int = 0,
  first_at_fix: Map<Int, Int> = Map(),
  laps_due: Map<Int, Int> = Map(),
}

pub fn Notebook.watch(edit self, edit world: World, layout: Layout, seconds: Int) {
  for _ in 0..seconds {
    diverted = world.diverted
    called = called_landing(world)
    world.tick(layout)
    expect_no_later(called, world)
    if world.diverted > diverted { expect_to_be_full(layout, world) }
    expect_room_on_final(world)
    for _, flight in world.tower.flights {
      // Nobody hangs in the air at the end of a leg.
      expect flight.leg.ends_at > world.now()
      if flight.leg.starts_at == world.now() { @note_new_leg(flight, world) }
      if flight.leg.ends_at == world.now() + 1 { expect_to_lead_on(flight) }
    }
  }
}

// Asks for one more lap for an aircraft in the air, and notes what its card gave.
pub fn Notebook.ask_for_lap(edit self, edit world: World, ticket: Int) {
  laps = world.tower.flights[ticket].laps_before(world.tower.line.lands_at(ticket))
  may_have_one = world.tower.line.is_open(ticket) and not @laps_due.has(ticket)
  called = called_landing(world)
  if world.tower.give_lap(ticket) {
    expect may_have_one
    @laps_due[ticket] = laps + 1
  } else {
    expect not may_have_one or called is not none
  }

  expect called_landing(world) == called
}

// The called aircraft's ticket, its landing time, and the runway that's in use.
fn called_landing(world: World) -> (Int, Int, Approach)? {
  ticket = try world.tower.call?.ticket
  (ticket, world.tower.line.lands_at(ticket), world.tower.approach)
}

// This is the one thing that can only be seen on the board, and not in the sky.
fn expect_no_later(called: (Int, Int, Approach)?, world: World) {
  (ticket, second, approach) = called else return
  expect world.tower.approach != approach or world.tower.line.lands_at(ticket) <= second
}

fn Notebook.note_new_leg(edit self, flight: Flight, world: World) {
  expect_to_follow_on(flight)
  match flight.leg.stage {
    :inbound(level) => {
      @came.push(flight.ticket)
      @first_at_fix[flight.ticket] = flight.leg.ends_at
      expect_to_be_alone(flight, level, world)
    }
    :holding(level) => @note_lap(flight, level, world)
    :fanning => {
      if @laps_due.get(flight.ticket) is some(laps) { expect laps <= 0 }

      // Nobody has to dash or dawdle to make a slot.
      speed = flight.leg.path.length() / F32(flight.leg.ends_at - flight.leg.starts_at)
      expect 0.04 < speed < 0.1
    }
    :on_final => {}
    :landed => {
      expect flight.was_given_lap == @laps_due.has(flight.ticket)
      @note_touchdown(flight, world.now())
      latest = @touchdowns[max(@touchdowns.size - 20, 0)..]
      expect world.tower.waits.mean() == latest.sum(seen => seen.wait) / latest.size
    }
  }
}

// The aircraft is alone on its level, and flies that level's oval, give or take the wind.
fn Notebook.note_lap(edit self, flight: Flight, level: Int, world: World) {
  @laps += 1
  if edit @laps_due.get(flight.ticket) is some(laps) { laps -= 1 }
  expect_to_be_alone(flight, level, world)

  (flown, oval) = (flight.leg.path, flight.hold.oval(level))
  expect (flown.pose_at(flown.length() / 2).at - oval.pose_at(oval.length() / 2).at).length() < 2
}

fn expect_to_be_alone(flight: Flight, level: Int, world: World) {
  oval = oval_on(level, flight) else panic("it's on another level")
  ovals = world.tower.flights.values().filter_map(other => oval_on(level, other))
  expect ovals.count(other => look_like_one_oval(other, oval) or come_close(other, oval)) == 1
}

// The lap that an aircraft is flying on this level, or the one that it's about to join.
fn oval_on(level: Int, flight: Flight) -> Path? {
  match flight.leg.stage {
    :holding(flown) if flown == level => flight.leg.path
    :inbound(joined) if joined == level => flight.hold.oval(joined)
    else => none
  }
}

// Two laps pass for one oval if their middles are apart by less than two thirds of its width.
fn look_like_one_oval(a: Path, b: Path) -> Bool {
  (middle_of(a) - middle_of(b)).length() < (a.length() + b.length()) * 0.07
}

// Whether aircraft on these two laps could ever be within 0.9 miles of each other.
pub fn come_close(a: Path, b: Path) -> Bool {
  if (middle_of(a) - middle_of(b)).length() > (a.length() + b.length()) / 4 { return false }
  others = b.resampled(0.35)
  a.resampled(0.35).any(at => others.any(other => (at - other).length() < 0.9))
}

fn middle_of(lap: Path) -> Vec2 { lap.start().at.mix(lap.pose_at(lap.length() / 2).at, 0.5) }

// No two aircraft on final are within two miles of each other, whichever runways they're bound for.
fn expect_room_on_final(world: World) {
  var places = List<Vec2>()
  for _, flight in world.tower.flights {
    if flight.leg.stage != :on_final { continue }
    at = flight.leg.pose_at(F64(world.now())).at
    for other in places { expect (at - other).length() >= 2 }
    places.push(at)
  }
}

pub fn final_of(approach: Approach) -> Path { Path([approach.gate().at, approach.threshold.at]) }

// This tries points all along both. It can be 0.08 too high where they cross, but at two miles it's
// within `measuring_error`.
pub fn miles_between(a: Path, b: Path) -> F32 {
  others = b.resampled(0.1)
  var nearest = F32.infinity()
  for at in a.resampled(0.1) {
    for other in others { nearest = min(nearest, (at - other).length()) }
  }

  nearest
}

pub const measuring_error: F32 = 0.001

fn Notebook.note_touchdown(edit self, flight: Flight, second: Int) {
  (final, roll) = (final_of(flight.approach), flight.leg.path)
  for earlier in @touchdowns {
    expect second - earlier.second >= required_gaps[Int(earlier.weight)][Int(flight.weight)]
    if earlier.roll == roll { continue }
    expect second - earlier.second >= required_pause
    expect second - earlier.second >= required_pause_if_close
      or miles_between(earlier.final, final) > 2 - measuring_error
  }

  first_come = @came.find(flight.ticket) else panic("an aircraft landed without having come")
  expect (first_come - @touchdowns.size).abs() <= 3
  soonest = @first_at_fix[flight.ticket] + fan.direct_seconds(flight.hold, flight.approach) + 520
  expect second >= soonest
  @touchdowns.push(Touchdown { second, weight: flight.weight, final, roll, wait: second - soonest })
}

// The seconds between each two landings in a row that were on different runways.
pub fn Notebook.changeovers(self) -> List<Int> {
  var pauses = List<Int>()
  for k in 1..@touchdowns.size {
    (before, after) = (@touchdowns[k - 1], @touchdowns[k])
    if before.roll != after.roll { pauses.push(after.second - before.second) }
  }

  pauses
}

// Nobody is diverted while a loop that a route leads to has a level to spare.
fn expect_to_be_full(layout: Layout, world: World) {
  for hold in layout.routes.flat_map(route => layout.holds_fed_by(route)) {
    near = world.tower.flights.values().filter(flight => may_share_levels(flight.hold, hold))
    expect Set.of(near.filter_map(flight => flight.leg.stage.level())).size == 8
  }
}

// Two loops share their levels only if a turn of one is within a few miles of a turn of the other.
fn may_share_levels(a: Hold, b: Hold) -> Bool {
  reach = (a.length + b.length) * 0.44 + 3.1
  middles_of_turns(a).any(at => middles_of_turns(b).any(other => (at - other).length() < reach))
}

fn middles_of_turns(hold: Hold) -> List<Vec2> {
  [F32(0.32), 0.82].map(share => hold.fix + direction(hold.outward) * (hold.length * share))
}

fn expect_to_follow_on(flight: Flight) {
  start = match flight.leg.stage {
    :inbound(_) => return
    :holding(_) | :fanning => flight.hold.fix
    :on_final => flight.approach.gate().at
    :landed => flight.approach.threshold.at
  }

  expect (flight.leg.pose_at(F64(flight.leg.starts_at)).at - start).length() < 0.05
}

// Each leg ends where the next one starts, so no aircraft jumps.
fn expect_to_lead_on(flight: Flight) {
  next_start = match flight.leg.stage {
    :inbound(_) | :holding(_) => flight.hold.fix
    :fanning => flight.approach.gate().at
    :on_final => flight.approach.threshold.at
    :landed => return
  }

  expect (flight.leg.pose_at(F64(flight.leg.ends_at)).at - next_start).length() < 0.05
}

// One aircraft. It flies a leg at a time, and each leg is settled to the second when it begins.
import math { pi }
import shading { Vec2, saturate, sin }
import ../rules/stacks { Level }
import ../rules/wake { Weight }
import ./fan
import ./hold { Hold, cruise_speed, most_stray }
import ./layout { link_to_hold }
import ./path { Path, Pose }
import ./runway { Approach, final_seconds, final_speed }

pub type Stage = inbound(Level) | holding(Level) | fanning | on_final | landed

// The level on which an aircraft is joining its loop, or lapping it.
pub fn Stage.level(self) -> Level? {
  match self {
    :inbound(level) | :holding(level) => level
    :fanning | :on_final | :landed => none
  }
}

// `slowing` is 0 for a steady speed, and 1 for a leg that ends at a stop.
pub data Leg { stage: Stage, path: Path, starts_at: Int, ends_at: Int, slowing: F32 = 0 }

// `approach` follows the wind until the aircraft is cleared. It has its own copy of that and of its
// loop, so it can still finish if they're moved or erased. `joins_at` is the second in which it
// first reaches the fix. `laps_owed` are those that it must still begin, whatever the plan, because
// it was given one more.
pub data Flight {
  ticket: Int,
  weight: Weight,
  hold: Hold,
  joins_at: Int,
  approach: Approach,
  leg: Leg,
  was_given_lap: Bool = false,
  laps_owed: Size = 0,
}

// How far through its time the leg is, from 0 to 1.
pub fn Leg.progress(self, time: F64) -> F32 {
  saturate(F32((time - F64(@starts_at)) / F64(@ends_at - @starts_at)))
}

fn Leg.miles_flown(self, time: F64) -> F32 {
  progress = @progress(time)
  @path.length() * progress * (1 + @slowing * (1 - progress))
}

pub fn Leg.pose_at(self, time: F64) -> Pose { @path.pose_at(@miles_flown(time)) }

pub fn Leg.rest_from(self, time: F64) -> Path { @path.part(@miles_flown(time), @path.length()) }

// `stray` is how far the wind and the pilot take the aircraft from the line on the chart.
pub fn Leg.inbound(route: Path, hold: Hold, level: Level, stray: Vec2, now: Int) -> Leg {
  claim result.stage == :inbound(level) and result.starts_at == now < result.ends_at

  charted = Path(route.points + link_to_hold(route, hold, level) + hold.way_in(level).points)
  path = Path(strayed(charted, stray * 4.5))
  seconds = (path.length() / cruise_speed).ceil().to_int_clamped(1)
  Leg { stage: :inbound(level), path, starts_at: now, ends_at: now + seconds }
}

pub fn Leg.lap(hold: Hold, level: Level, stray: Vec2, now: Int) -> Leg {
  claim result.stage == :holding(level) and result.starts_at == now < result.ends_at
  claim result.ends_at == now + hold.lap_seconds()

  path = Path(strayed(hold.oval(level), stray * (most_stray / max(stray.length(), most_stray))))
  Leg { stage: :holding(level), path, starts_at: now, ends_at: now + hold.lap_seconds() }
}

// This reaches the gate just in time to land at `lands_at`.
pub fn Leg.fanning(hold: Hold, approach: Approach, lands_at: Int, now: Int) -> Leg {
  claim result.stage == :fanning and result.starts_at == now
  claim result.ends_at == lands_at - final_seconds

  ends_at = lands_at - final_seconds
  path = fan.path_taking(ends_at - now, hold, approach)
  slowing = (cruise_speed - final_speed) / (cruise_speed + final_speed)
  Leg { stage: :fanning, path, starts_at: now, ends_at, slowing }
}

pub fn Leg.on_final(approach: Approach, now: Int) -> Leg {
  claim result.stage == :on_final and result.starts_at == now
  claim result.ends_at == now + final_seconds

  path = Path([approach.gate().at, approach.threshold.at])
  Leg { stage: :on_final, path, starts_at: now, ends_at: now + final_seconds }
}

pub fn Leg.rolling(approach: Approach, now: Int) -> Leg {
  claim result.stage == :landed and result.starts_at == now < result.ends_at

  seconds = 150
  stop = approach.threshold.ahead(final_speed * F32(seconds) / 2)
  path = Path([approach.threshold.at, stop.at])
  Leg { stage: :landed, path, starts_at: now, ends_at: now + seconds, slowing: 1 }
}

// Pushes the middle of a path aside, and leaves its ends where they are.
fn strayed(path: Path, stray: Vec2) -> List<Vec2> {
  points = path.resampled(0.35)
  List.filled_by(points.size, k => {
    points[k] + stray * sin(pi * F32(k) / F32(points.size - 1)).powi(2)
  })
}

// The soonest that an aircraft which is on its way to the fix could land, after the laps that it
// owes.
pub fn Flight.ready_at(self) -> Int {
  claim result > @leg.ends_at + final_seconds

  leaves_at = @leg.ends_at + @laps_owed * @hold.lap_seconds()
  leaves_at + fan.direct_seconds(@hold, @approach) + final_seconds
}

// How much later this is than it could have landed on its runway, with no laps and the tightest
// arc.
pub fn Flight.wait_until(self, lands_at: Int) -> Int {
  lands_at - (@joins_at + fan.direct_seconds(@hold, @approach) + final_seconds)
}

// How many laps it has yet to begin, if it's to land in this second.
pub fn Flight.laps_before(self, lands_at: Int) -> Int {
  if @leg.stage.level() is none { return 0 }
  @laps_owed + (lands_at - @ready_at()) / @hold.lap_seconds()
}

// Holds it to one lap more than it would begin if it landed in this second.
pub fn Flight.give_lap(edit self, lands_at: Int) {
  claim identical(self, Flight { ..old self, was_given_lap: true, laps_owed: @laps_owed })
  claim if (old self).laps_before(lands_at) returns laps { @laps_owed == laps + 1 }

  @laps_owed = @laps_before(lands_at) + 1
  @was_given_lap = true
}

// Goes round again from the fix. Any lap pays off one that's owed.
pub fn Flight.begin_lap(edit self, level: Level, stray: Vec2) {
  @leg = Leg.lap(@hold, level, stray, @leg.ends_at)
  if @laps_owed > 0 { @laps_owed -= 1 }
}

// What it will fly after its present leg, if it's to land in this second. Which level a lap is on
// isn't settled until it begins, so the loop is given at the level that the aircraft has now.
pub fn Flight.way_ahead(self, lands_at: Int) -> List<Path> {
  final = Leg.on_final(@approach, lands_at - final_seconds)
  match @leg.stage {
    :inbound(level) | :holding(level) => {
      laps = @laps_before(lands_at)
      arc = Leg.fanning(@hold, @approach, lands_at, @leg.ends_at + laps * @hold.lap_seconds())
      if laps > 0 { [@hold.oval(level), arc.path, final.path] } else { [arc.path, final.path] }
    }
    :fanning => [final.path]
    :on_final | :landed => []
  }
}

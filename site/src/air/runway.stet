// Runways, and the straight final approach that leads to each end of one.
import math { pi }
import shading { Vec2 }
import ./path { Path, Pose, distance_to_line, heading_of }
import ./wind { Wind, bearing_of }

const final_miles: F32 = 21

// Everyone flies the final approach at one speed, so gaps in time show as gaps in the string.
pub const final_seconds = 520
pub const final_speed: F32 = final_miles / F32(final_seconds)

// In miles, from a runway's middle line to the edge of its asphalt. That's far wider than life.
pub const runway_half_width: F32 = 0.34

// Two finals that come within this many miles of each other can't both be flown at once.
const close_miles: F32 = 2

// Another runway has to be this much better before the tower changes to it.
const reluctance: F32 = 0.08

pub data Runway { from: Vec2, to: Vec2 }

pub fn Runway.center(self) -> Vec2 { @from.mix(@to, 0.5) }

pub fn Runway.path(self) -> Path { Path(Path([@from, @to]).resampled(0.5)) }

pub fn Runway.distance_to(self, place: Vec2) -> F32 { distance_to_line(place, @from, @to) }

// A pull keeps a runway's length and direction, but for rounding, so it's known by those.
pub fn Runway.is_shaped_like(self, other: Runway) -> Bool {
  ((@to - @from) - (other.to - other.from)).length() < 0.002
}

// One of the two ways to land on a runway. Aircraft touch down at `threshold`.
pub data Approach { runway: Runway, threshold: Pose }

pub fn Runway.approaches(self) -> List<Approach> {
  heading = heading_of(@to - @from)
  [
    Approach { runway: self, threshold: Pose { at: @from, heading } },
    Approach { runway: self, threshold: Pose { at: @to, heading: heading + pi } },
  ]
}

// Where all the arrivals merge into one line.
pub fn Approach.gate(self) -> Pose { @threshold.ahead(-final_miles) }

// Whether the two finals cross, or come less than two miles from each other anywhere.
pub fn Approach.is_close_to(self, other: Approach) -> Bool {
  @reaches_near(other) or other.reaches_near(self)
}

// Two finals are nearest at an end of one, or else where they cross. The crossing is measured like
// the ends, since rounding can put it anywhere if they're in line with each other.
fn Approach.reaches_near(self, other: Approach) -> Bool {
  (gate, threshold, across) = (@gate().at, @threshold.at, other.threshold.forward().perpendicular())
  gate_aside = (gate - other.threshold.at).dot(across)
  threshold_aside = (threshold - other.threshold.at).dot(across)
  if other.passes_near(gate) or other.passes_near(threshold) { return true }
  gate_aside * threshold_aside < 0
    and other.passes_near(gate.mix(threshold, gate_aside / (gate_aside - threshold_aside)))
}

fn Approach.passes_near(self, place: Vec2) -> Bool {
  distance_to_line(place, @gate().at, @threshold.at) < close_miles
}

// A runway is named for its bearing in tens of degrees, from 01 to 36.
pub fn Approach.name(self) -> Text {
  tens = (bearing_of(@threshold.heading) / 10).round().to_int_clamped(0, 36)
  (if tens == 0 { 36 } else { tens }).zero_pad(2)
}

// What has become of an approach when the runways change, if its own has only been pulled aside.
pub fn Approach.moved(self, before: [Runway], after: [Runway]) -> Approach? {
  if after.has(@runway) or after.size != before.size { return none }
  after[try before.find(@runway)].approaches().first_where(approach => {
    approach.threshold.forward().dot(@threshold.forward()) > 0.9999
  })
}

// The approach that faces the wind best. The one in use is kept until it's clearly worse.
pub fn best_approach(runways: [Runway], wind: Wind, in_use: Approach? = none) -> Approach {
  require runways.size > 0

  best = runways.flat_map(runway => runway.approaches()).max_by(approach => {
    wind.headwind(approach.threshold.heading) + (if approach == in_use { reluctance } else { 0 })
  })

  best else panic("each runway has two approaches")
}

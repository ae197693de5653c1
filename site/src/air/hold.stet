// A holding loop is a nest of ovals, one for each level, that all touch at its fix. Aircraft only
// change level or leave there. A lap takes the same time at every level, since aircraft fly faster
// in the thin air higher up.
import math { pi, tau }
import shading { Vec2, direction }
import ../rules/footprint { Disc, Footprint, farthest }
import ../rules/stacks { Level, level_count }
import ./path { Path, Pose, distance_to_line }

// In miles a second.
pub const cruise_speed: F32 = 0.1

const top_level: Level = level_count - 1

// Each aircraft joins the loop on its own level, but the chart has room for only one way in. An
// aircraft is given the highest level that's free, so most join on one of the top three, and this
// is the middle one of those.
pub const charted_level: Level = top_level - 1

const steps_per_quarter = 11

// The radius of an oval's turns, as a share of its length.
const turn_share: F32 = 0.28

// In miles. The wind pushes a lap no farther than this from its oval, and a footprint reaches half
// a mile farther still.
pub const most_stray: F32 = 1
const footprint_margin: F32 = most_stray + 0.5

// The loop reaches `length` miles from its fix, toward the heading `outward`.
pub data Hold { fix: Vec2, outward: F32, length: F32 }

pub fn Hold.center(self) -> Vec2 { @fix + direction(@outward) * (@length / 2) }

// Where the loop lies, in the whole numbers that the books keep. Discs at the thirds of its
// outline just cover that.
pub fn Hold.footprint(self) -> Footprint {
  third = @oval_length(top_level) / 3
  (step, radius) = (direction(@outward) * third, third + footprint_margin)
  Footprint { near: disc_around(@fix + step, radius), far: disc_around(@fix + step * 2, radius) }
}

fn disc_around(center: Vec2, radius: F32) -> Disc {
  Disc {
    x: (center.x * 100).to_int_clamped(-farthest, farthest),
    y: (center.y * 100).to_int_clamped(-farthest, farthest),
    radius: (radius * 100).to_int_clamped(0, farthest),
  }
}

// The top level's oval surrounds all the others, so it's the one that's drawn and pressed.
pub fn Hold.outline(self) -> Path { @oval(top_level) }

// Whether a place is inside the outline.
pub fn Hold.surrounds(self, place: Vec2) -> Bool {
  (length, outward) = (@oval_length(top_level), direction(@outward))
  radius = length * turn_share
  distance_to_line(place, @fix + outward * radius, @fix + outward * (length - radius)) <= radius
}

// An aircraft's pose as it crosses the fix. Every turn in a loop is to the right.
pub fn Hold.exit(self) -> Pose { Pose { at: @fix, heading: @outward - tau / 4 } }

pub fn Hold.lap_seconds(self) -> Int {
  (@length * 1.7 / cruise_speed).round().to_int_clamped(1, 3600)
}

// One lap, from the fix back to the fix.
pub fn Hold.oval(self, level: Level) -> Path {
  Path([0, 1, 2, 3].flat_map(quarter => @quarter_turn(level, quarter)))
}

// The end of a lap, by which an aircraft joins the loop: the inbound leg, and the turn to the fix.
pub fn Hold.way_in(self, level: Level) -> Path {
  Path([@quarter_turn(level, 2)[steps_per_quarter]] + @quarter_turn(level, 3))
}

// Where the way in begins on the chart. A route that's made for the loop is lined up with this.
pub fn Hold.charted_entry(self) -> Pose { @way_in(charted_level).start() }

fn Hold.oval_length(self, level: Level) -> F32 { @length * (0.72 + F32(level) * 0.06) }

fn Hold.quarter_turn(self, level: Level, quarter: Int) -> List<Vec2> {
  length = @oval_length(level)
  radius = length * turn_share
  is_at_far_end = quarter is 1 | 2
  center = @fix + direction(@outward) * (if is_at_far_end { length - radius } else { radius })
  List.filled_by(steps_per_quarter + 1, k => {
    turned = (F32(quarter) + F32(k) / F32(steps_per_quarter)) * tau / 4
    center + direction(@outward + pi + turned) * radius
  })
}

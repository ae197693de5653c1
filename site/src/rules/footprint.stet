// A holding loop is known by where it lies, since aircraft go on flying one that has been moved or
// erased, and another may be put in its place. Its footprint is two discs that cover all its laps.

// These are in hundredths of a mile. The map is a few hundred miles across.
pub const farthest = 1_000_000
pub type Coordinate = Int where -farthest <= it <= farthest
pub type Radius = Int where 0 <= it <= farthest

pub data Disc { x: Coordinate, y: Coordinate, radius: Radius }

pub data Footprint { near: Disc, far: Disc }

fn Disc.overlaps(self, other: Disc) -> Bool {
  (across, down, reach) = (@x - other.x, @y - other.y, @radius + other.radius)
  across * across + down * down <= reach * reach
}

// Aircraft could meet in loops whose footprints overlap, so those count as one.
pub fn Footprint.overlaps(self, other: Footprint) -> Bool {
  @near.overlaps(other.near)
    or @near.overlaps(other.far)
    or @far.overlaps(other.near)
    or @far.overlaps(other.far)
}

// It doesn't matter which loop came first, and two in the same place overlap at any size.
pub proof fn overlap_is_mutual(a: Footprint, b: Footprint) {
  claim a.overlaps(b) == b.overlaps(a)
  claim if a.near.x == b.near.x and a.near.y == b.near.y { a.overlaps(b) }
}

test "discs overlap until their edges part" {
  disc = Disc { x: 10, y: -20, radius: 30 }
  expect disc.overlaps(Disc { x: 40, y: 20, radius: 20 })
  expect not disc.overlaps(Disc { x: 40, y: 20, radius: 19 })
}

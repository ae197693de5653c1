// A holding loop is known by where it lies, since aircraft go on flying one that has been moved or
// erased, and another may be put in its place. Its core is a disc in the middle of its ovals.

// These are in hundredths of a mile. The map is a few hundred miles across.
pub const farthest = 1_000_000
pub type Coordinate = Int where -farthest <= it <= farthest
pub type Radius = Int where 0 <= it <= farthest

pub data Core { x: Coordinate, y: Coordinate, radius: Radius }

// Loops whose cores overlap are too close to tell apart, so they count as one.
pub fn Core.overlaps(self, other: Core) -> Bool {
  (across, down, reach) = (@x - other.x, @y - other.y, @radius + other.radius)
  across * across + down * down <= reach * reach
}

// It doesn't matter which loop came first, and two with the same middle overlap at any size.
pub proof fn overlap_is_mutual(a: Core, b: Core) {
  claim a.overlaps(b) == b.overlaps(a)
  claim if a.x == b.x and a.y == b.y { a.overlaps(b) }
}

test "cores overlap until their edges part" {
  core = Core { x: 10, y: -20, radius: 30 }
  expect core.overlaps(Core { x: 40, y: 20, radius: 20 })
  expect not core.overlaps(Core { x: 40, y: 20, radius: 19 })
}

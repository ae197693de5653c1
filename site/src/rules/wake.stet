// An aircraft leaves rough air behind it. The heavier it is, and the lighter the one that follows,
// the longer that one has to stay away.

pub table Weight | label: Str {
  light          | "Light"
  medium         | "Medium"
  heavy          | "Heavy"
}

// The fewest seconds from the leader's landing to the follower's.
pub table gap(leader: Weight, follower: Weight) -> Int {
  :heavy  | :light  => 180
  :heavy  | :medium => 120
  :heavy  | :heavy  => 80
  :medium | :light  => 110
  _       | _       => 60
}

// A heavier leader or a lighter follower never shortens the gap.
claim every other: Weight {
  gap(:light, other) <= gap(:medium, other) <= gap(:heavy, other)
    and gap(other, :heavy) <= gap(other, :medium) <= gap(other, :light)
}

// Landing between two aircraft never lets them come closer, so it's enough to space neighbors.
claim every first: Weight {
  every second: Weight {
    every third: Weight { gap(first, second) + gap(second, third) >= gap(first, third) }
  }
}

import ./footprint { Disc }

fn north_from(x: i16) -> Footprint {
  Footprint { near: Disc { x, y: 0, radius: 600 }, far: Disc { x, y: -500, radius: 600 } }
}

// The middle one overlaps both of the others, which are clear of each other.
const west = north_from(-1000)
const middle = north_from(0)
const east = north_from(1000)

fn levels(stacks: Stacks) -> List<Level> { stacks.berths.values().map(berth => berth.level) }

test "a loop takes eight aircraft, from the top down, and refuses a ninth" {
  var stacks = Stacks()
  for ticket in 0..8 { expect stacks.admit(ticket, west) }
  expect levels(stacks) == [7, 6, 5, 4, 3, 2, 1, 0]
  expect not stacks.admit(8, west)
  expect stacks.admit(8, east)
  expect stacks.levels_taken(west) == 8 and stacks.levels_taken(east) == 1
}

test "an aircraft steps down once the one below it has left" {
  var stacks = Stacks()
  expect stacks.admit(0, west) and stacks.admit(1, west)
  expect stacks.descend(0) == 0 and stacks.descend(1) == 1
  expect stacks.descend(1) == 1
  stacks.release(0)
  expect stacks.descend(1) == 0
}

test "a loop shares its levels with each one that it overlaps" {
  var stacks = Stacks()
  for ticket, footprint in [west, east, middle] { expect stacks.admit(ticket, footprint) }
  expect levels(stacks) == [7, 7, 6] and stacks.levels_taken(middle) == 2
  expect stacks.descend(2) == 0 and stacks.descend(0) == 1 and stacks.descend(1) == 1
}

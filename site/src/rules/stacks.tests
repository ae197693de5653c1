test "a loop takes eight aircraft, from the top down, and refuses a ninth" {
  var stacks = Stacks()
  for ticket in 0..8 { expect stacks.admit(ticket, 0) }
  expect stacks.berths.values().map(berth => berth.level) == [7, 6, 5, 4, 3, 2, 1, 0]
  expect not stacks.admit(8, 0)
  expect stacks.admit(8, 1)
  expect stacks.aircraft_in(0) == 8 and stacks.aircraft_in(1) == 1
}

test "an aircraft steps down once the one below it has left" {
  var stacks = Stacks()
  expect stacks.admit(0, 5) and stacks.admit(1, 5)
  expect stacks.descend(0) == 0 and stacks.descend(1) == 1
  expect stacks.descend(1) == 1
  stacks.release(0)
  expect stacks.descend(1) == 0
}

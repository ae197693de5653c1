fn line_of(weights: [Weight]) -> Line {
  var line = Line()
  for weight in weights { line.join(weight, 100) }
  line
}

fn times(line: Line) -> List<Int> { line.slots.map(slot => slot.lands_at) }

test "each pair of weights gets its own gap" {
  line =
    line_of([:heavy, :heavy, :light, :light, :medium, :medium, :light, :heavy, :medium, :heavy])
  expect times(line) == [100, 180, 360, 420, 480, 540, 650, 710, 830, 890]
}

test "an aircraft that's still far away lands when it can get there" {
  var line = line_of([:heavy])
  line.join(:light, 1000)
  expect times(line) == [100, 1000]
}

test "a queue is broken by a second to spare, and has nobody in it who has landed" {
  var line = line_of([:heavy, :light, :medium])
  line.join(:medium, 401)
  line.join(:light, 0)
  expect times(line) == [100, 280, 340, 401, 511]
  expect List.filled_by(5, place => line.head_of_queue(place)) == [0, 0, 0, 3, 3]
  for _ in 0..100 { _ = line.tick() }
  expect List.filled_by(4, place => line.head_of_queue(place)) == [0, 0, 2, 2]
}

test "an aircraft lands in the very second of its slot" {
  var line = line_of([:medium])
  for _ in 0..99 { expect line.tick() is none }
  expect line.tick()?.arrival.ticket == 0
  expect line.slots.is_empty() and line.landings == 1
}

test "a wake lasts after the line has emptied" {
  var line = line_of([:heavy])
  for _ in 0..110 { _ = line.tick() }
  line.join(:light, 0)
  expect times(line) == [280]
}

fn in_order(line: Line, tickets: [Int]) -> List<Arrival> {
  tickets.map(ticket => line.slots[ticket].arrival)
}

test "a plan puts the aircraft in its order, and closes up the gaps" {
  var line = line_of([:heavy, :light, :medium])
  expect line.replan(in_order(line, [1, 2, 0]))
  expect line.slots.map(slot => slot.arrival.ticket) == [1, 2, 0]
  expect times(line) == [100, 160, 220]
}

test "an aircraft may move three places either way, and not four" {
  var line = line_of([:medium; 5])
  (three_up, three_back) = (in_order(line, [3, 0, 1, 2, 4]), in_order(line, [1, 2, 3, 0, 4]))
  (four_up, four_back) = (in_order(line, [4, 0, 1, 2, 3]), in_order(line, [1, 2, 3, 4, 0]))
  expect line.replan(three_up) and line.replan(three_back)
  expect not line.replan(four_up) and not line.replan(four_back)
}

test "a plan can't drop an aircraft, repeat one or change its weight" {
  var line = line_of([:heavy, :light])
  expect not line.replan(in_order(line, [0]))
  expect not line.replan(in_order(line, [0, 0]))
  expect not line.replan(line.open_arrivals().map(arrival => Arrival { ..arrival, weight: :light }))
}

test "a cleared aircraft keeps its slot, and the rest are planned behind it" {
  var line = line_of([:heavy, :light, :medium])
  line.clear_through(0)
  expect not line.replan(in_order(line, [1, 0, 2]))
  expect line.replan(in_order(line, [2, 1]))
  expect times(line) == [100, 220, 330]
}

fn line_of(weights: [Weight]) -> Line {
  var line = Line()
  for weight in weights { line.join(weight, 100) }
  line
}

fn times(line: Line) -> List<Int> { line.slots.map(slot => slot.lands_at) }

test "each pair of weights gets its own gap" {
  line =
    line_of([:heavy, :heavy, :light, :light, :medium, :medium, :light, :heavy, :medium, :heavy])
  expect times(line) == [100, 180, 360, 420, 480, 540, 650, 710, 830, 890]
}

test "an aircraft that's still far away lands when it can get there" {
  var line = line_of([:heavy])
  line.join(:light, 1000)
  expect times(line) == [100, 1000]
}

test "an aircraft lands in the very second of its slot" {
  var line = line_of([:medium])
  for _ in 0..99 { expect line.tick() is none }
  expect line.tick()?.arrival.ticket == 0
  expect line.slots.is_empty() and line.landings == 1
}

test "a wake lasts after the line has emptied" {
  var line = line_of([:heavy])
  for _ in 0..110 { _ = line.tick() }
  line.join(:light, 0)
  expect times(line) == [280]
}

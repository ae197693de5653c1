fn line_of(aircraft: [(Weight, u8)]) -> Line {
  var line = Line()
  for (weight, ready) in aircraft { line.join(weight, Int(ready) * 3) }
  line
}

fn sequence(edit line: Line) {
  plan = best_order(line, line.open_arrivals())
  expect line.replan(plan)
}

fn tickets(line: Line) -> List<Int> { line.slots.map(slot => slot.arrival.ticket) }

fn end_of(line: Line) -> Int { line.slots.last()?.lands_at else 0 }

// The line as it would be after each order of `rest` that it takes, behind those that are `placed`.
// This tries them all, and leaves it to the line to refuse the unfair ones.
pub fn every_order(line: Line, rest: [Arrival], placed: [Arrival] = []) -> List<Line> {
  if rest.is_empty() {
    var trial = copy line
    return if trial.replan(placed) { [trial] } else { [] }
  }

  var lines = List<Line>()
  for i, arrival in rest {
    lines += every_order(line, rest[..i] + rest[i + 1..], placed: placed + [arrival])
  }

  lines
}

fn soonest_end(line: Line) -> Int? { every_order(line, line.open_arrivals()).map(end_of).min() }

test "light aircraft go ahead of heavy ones" {
  var line = line_of([(:heavy, 10), (:light, 10), (:heavy, 10), (:light, 10)])
  expect end_of(line) == 450
  sequence(edit line)
  expect tickets(line) == [1, 3, 0, 2] and end_of(line) == 230
}

test "nobody is moved when that gains nothing" {
  var line = line_of([(Weight.medium, u8(10)); 8])
  sequence(edit line)
  expect tickets(line) == [0, 1, 2, 3, 4, 5, 6, 7]
}

test "a heavy aircraft gives way to three light ones, and no more" {
  var line = line_of([(Weight.heavy, u8(250))] + [(Weight.light, u8(0)); 6])
  sequence(edit line)
  expect tickets(line).find(0) == 3
}

type UpToSix = Int where 0 <= it <= 6

test "no order ends sooner" (aircraft: [(Weight, u8); 6], count: UpToSix) {
  var line = line_of(aircraft[..count])
  soonest = soonest_end(line)
  sequence(edit line)
  expect end_of(line) == soonest
}

test "nor does one behind aircraft that have been reordered, and have then been cleared or landed" (
  aircraft: [(Weight, u8); 12],
  seconds: u8,
) {
  var line = line_of(aircraft[..8])
  sequence(edit line)
  line.clear_through(5)
  for _ in 0..Int(seconds) * 3 {
    if line.cleared > 0 { _ = line.tick() }
  }

  for (weight, delay) in aircraft[8..] { line.join(weight, line.now + Int(delay) * 3) }
  soonest = soonest_end(line)
  sequence(edit line)
  expect end_of(line) == soonest
}

// When the aircraft with this ticket lands, and when the line ends.
fn outcome(line: Line, called: Int) -> (Int, Int) {
  slot = line.slots.first_where(slot => slot.arrival.ticket == called) else panic("it was dropped")
  (slot.lands_at, end_of(line))
}

fn expect_best_for_each_call(line: Line) {
  open = line.open_arrivals()
  orders = every_order(line, open)
  for called in open.map(arrival => arrival.ticket) {
    var planned = copy line
    expect planned.replan(best_order(line, open, called))
    expect outcome(planned, called) == orders.map(order => outcome(order, called)).min()
  }
}

test "a called aircraft goes first, though that makes the line end later" {
  var line = line_of([(:heavy, 10), (:light, 10), (:heavy, 10), (:light, 10)])
  expect line.replan(best_order(line, line.open_arrivals(), called: 2))
  expect tickets(line) == [2, 1, 3, 0] and outcome(line, 2) == (30, 330)
}

test "no order lands a called aircraft sooner, or as soon with an earlier end" (
  aircraft: [(Weight, u8); 6],
) {
  set_time_limit(3m)
  expect_best_for_each_call(line_of(aircraft))
}

test "nor does one behind aircraft that were reordered and then cleared" (
  aircraft: [(Weight, u8); 10],
) {
  set_time_limit(3m)
  var line = line_of(aircraft)
  sequence(edit line)
  line.clear_through(3)
  expect_best_for_each_call(line)
}

type Step = join(Weight, u8) | clear(u8) | wait(u8)

test "the line takes every plan, whoever has been cleared or has landed" (steps: List<Step>) {
  var line = Line()
  for step in steps {
    match step {
      :join(weight, delay) => line.join(weight, line.now + delay)
      :clear(place) => if place % 4 < line.slots.size { line.clear_through(place % 4) }
      :wait(seconds) => for _ in 0..seconds { _ = line.tick() }
    }

    var unsequenced = copy line
    expect unsequenced.replan(first_come_order(line.open_arrivals()))
    sequence(edit line)
    expect end_of(line) <= end_of(unsequenced)
  }
}

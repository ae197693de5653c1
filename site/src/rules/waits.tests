fn mean_of(all: [Int]) -> Int? {
  var waits = Waits()
  for wait in all { waits.note_landing(wait) }
  waits.mean()
}

test "the mean is of the last 20 landings, or of all if there are fewer, rounded down" {
  expect mean_of([]) is none
  expect mean_of([0, 1, 10]) == 3
  expect mean_of([400] + [0; 19]) == 20
  expect mean_of([400] + [0; 20]) == 0
}

const one_runway = `{"from":[0,0],"to":[7,0]}`

fn can_read(routes: Str, holds: Str, runways: Str) -> Bool {
  text = "\{\"routes\":[{routes}],\"holds\":[{holds}],\"runways\":[{runways}]}"
  json.try_decode<SavedLayout>(text) is not none
}

test "an airspace that couldn't be flown isn't read" {
  expect can_read(
    `{"points":[[50,0],[30,0]]}`,
    `{"fix":[20,0],"outward":0,"length":10}`,
    one_runway,
  )
  expect not can_read("", "", "")
  expect not can_read("", "", `{"from":[1,1],"to":[1,1]}`)
  expect not can_read(`{"points":[]}`, "", one_runway)
  expect not can_read(`{"points":[[1e30,0]]}`, "", one_runway)
  expect not can_read("", `{"fix":[20,0],"outward":0,"length":0}`, one_runway)
}

test "what's under the pointer stays under it, through a zoom and a drag" {
  var lens = Lens { window: vec2(800, 500) }
  expect lens.to_map(vec2(500, 200)) == vec2(20, -10)
  lens.follow(vec2(500, 200), vec2(300, 250), 2)
  expect (lens.to_map(vec2(300, 250)) - vec2(20, -10)).length() < 0.001 and lens.zoom == 2
}

test "the airport can't be lost" {
  var lens = Lens {}
  lens.follow(vec2(0, 0), vec2(1e6, -1e6), 1e-6)
  expect lens == Lens { center: vec2(-90, 90), zoom: 0.6 }
}

import shading { vec2 }

const crossed = [
  Runway { from: vec2(-3, 0), to: vec2(3, 0) },
  Runway { from: vec2(0, -3), to: vec2(0, 3) },
]

fn chosen(bearing: F32, in_use: Approach? = none) -> Approach {
  best_approach(crossed, Wind { bearing }, in_use)
}

test "aircraft land into the wind" {
  expect [10, 80, 200, 265].map(bearing => chosen(F32(bearing)).name()) == ["36", "09", "18", "27"]

  // In a west wind they come in from the east, and touch down at the east end.
  expect chosen(270).threshold.at == vec2(3, 0)
  expect (chosen(270).gate().at - vec2(24, 0)).length() < 0.001
}

test "a wind that wavers between two runways doesn't swap them back and forth" {
  expect chosen(316).name() == "36"
  expect chosen(316, in_use: chosen(270)).name() == "27"
  expect chosen(322, in_use: chosen(270)).name() == "36"
}

test "the wind veers clockwise, unless it's held" {
  var free = Wind { bearing: 350 }, held = Wind { bearing: 350, is_veering: false }
  for _ in 0..1600 {
    free.tick()
    held.tick()
  }

  expect free.bearing.is_near(10, 0.1) and held.bearing == 350
}

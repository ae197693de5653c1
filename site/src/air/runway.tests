import shading { random, vec2 }
import ./watch { final_of, measuring_error, miles_between }

const crossed = [
  Runway { from: vec2(-3, 0), to: vec2(3, 0) },
  Runway { from: vec2(0, -3), to: vec2(0, 3) },
]

fn chosen(bearing: F32, in_use: Approach? = none) -> Approach {
  best_approach(crossed, Wind { bearing }, in_use)
}

test "aircraft land into the wind" {
  expect [10, 80, 200, 265].map(bearing => chosen(F32(bearing)).name()) == ["36", "09", "18", "27"]

  // In a west wind they come in from the east, and touch down at the east end.
  expect chosen(270).threshold.at == vec2(3, 0)
  expect (chosen(270).gate().at - vec2(24, 0)).length() < 0.001
}

test "a wind that wavers between two runways doesn't swap them back and forth" {
  expect chosen(316).name() == "36"
  expect chosen(316, in_use: chosen(270)).name() == "27"
  expect chosen(322, in_use: chosen(270)).name() == "36"
}

test "the wind veers clockwise, unless it's held" {
  var free = Wind { bearing: 350 }, held = Wind { bearing: 350, is_veering: false }
  for _ in 0..1600 {
    free.tick()
    held.tick()
  }

  expect free.bearing.is_near(10, 0.1) and held.bearing == 350
}

fn landing_at(threshold: Pose) -> Approach {
  Runway { from: threshold.at, to: threshold.ahead(7).at }.approaches()[0]
}

// This is compared with a final that runs east, from (-21, 0) to (0, 0).
fn is_close_from(x: F32, y: F32, degrees: F32) -> Bool {
  landing_at(Pose { at: vec2(x, y), heading: degrees.to_radians() })
    .is_close_to(landing_at(Pose { at: vec2(0, 0), heading: 0 }))
}

test is_close_from {
  // Side by side.
  8, 1.99, 0     => true
  8, 2, 0        => false
  // One behind the other, and head on.
  22.99, 0, 0    => true
  23, 0, 0       => false
  -22.99, 0, 0   => true
  1.99, 0, 180   => true
  2.01, 0, 180   => false
  // Across its middle, with all four ends far away.
  -10, 10, 90    => true
  // Ending just short of its middle, and starting just past it.
  -10, -1.99, 90 => true
  -10, -2.01, 90 => false
  -10, 22.99, 90 => true
  -10, 23.01, 90 => false
}

test "finals are close just when some point of one is within two miles of a point of the other" {
  set_time_limit(2m)
  finals = List.filled_by(40, k => {
    at = vec2(random(k * 3), random(k * 3 + 1)) * 24
    landing_at(Pose { at, heading: random(k * 3 + 2) * 2 * pi })
  })

  for k, one in finals {
    for other in finals[..k] {
      miles = miles_between(final_of(one), final_of(other))
      if one.is_close_to(other) { expect miles < 2 + measuring_error } else { expect miles >= 2 }
    }
  }
}

test "finals that are in line are close only if their ends are, whatever their heading" {
  for degrees in 0..360 {
    threshold = Pose { at: vec2(3, -2), heading: F32(degrees).to_radians() }
    for miles in [F32(0.1), 8, 21, 22.9, 23.1, 24, 60] {
      expect landing_at(threshold).is_close_to(landing_at(threshold.ahead(miles))) == (miles < 23)
    }
  }
}

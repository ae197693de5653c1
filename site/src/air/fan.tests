import math { tau }
import shading { direction, vec2 }
import ./runway { Runway }

fn hold_toward(angle: u8) -> Hold {
  outward = F32(angle) / 256 * tau
  Hold { id: 0, fix: direction(outward) * 36, outward, length: 15 }
}

const eastward = Runway { from: vec2(-3, 0), to: vec2(3, 0) }.approaches()[0]

test "a longer wait gets a longer path, from the fix to the gate" (angle: u8, wait: u8) {
  hold = hold_toward(angle)
  seconds = direct_seconds(hold, eastward) + wait
  path = path_taking(seconds, hold, eastward)
  expect (path.start().at - hold.fix).length() < 0.02
  expect (path.end().at - vec2(-24, 0)).length() < 0.02 and path.end().forward().x > 0.99
  expect path.length().is_near(F32(seconds) * mean_speed, 1)
}

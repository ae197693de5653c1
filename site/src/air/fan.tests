import math { tau }
import shading { direction, random, vec2 }
import ./runway { Runway }

fn hold_toward(angle: u8) -> Hold {
  outward = F32(angle) / 256 * tau
  Hold { fix: direction(outward) * 36, outward, length: 15 }
}

const eastward = Runway { from: vec2(-3, 0), to: vec2(3, 0) }.approaches()[0]

test "a longer wait gets a longer path, from the fix to the gate" (angle: u8, wait: u8) {
  hold = hold_toward(angle)
  seconds = direct_seconds(hold, eastward) + wait
  path = path_taking(seconds, hold, eastward)
  expect (path.start().at - hold.fix).length() < 0.02
  expect (path.end().at - vec2(-24, 0)).length() < 0.02 and path.end().forward().x > 0.99
  expect path.length().is_near(F32(seconds) * mean_speed, 1)
}

test "even from a loop that's right by the gate, a path is flown at a sensible speed" {
  for k in 0..3000 {
    fix = vec2(random(k * 4) * 24 - 36, random(k * 4 + 1) * 24 - 12)
    hold = Hold { fix, outward: random(k * 4 + 2) * tau, length: 26 }
    wait = (random(k * 4 + 3) * F32(hold.lap_seconds())).to_int_clamped()
    seconds = direct_seconds(hold, eastward) + wait
    expect final_speed < path_taking(seconds, hold, eastward).length() / F32(seconds) < cruise_speed
  }
}

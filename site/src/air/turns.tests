import shading { vec2 }
import ./path { Path }

fn pose(x: i8, y: i8, heading: u8) -> Pose {
  Pose { at: vec2(F32(x), F32(y)) / 2, heading: F32(heading) / 256 * tau }
}

test "a pose that's straight ahead needs no turn" (heading: u8) {
  from = pose(7, -9, heading)
  expect Link(from, from.ahead(20)).length().is_near(20, 0.01)
}

test "turning back takes half a circle" {
  link = Link(pose(0, 0, 0), Pose { at: vec2(-10, 2 * turn_radius), heading: tau / 2 })
  expect link.length().is_near(10 + 3.1416 * turn_radius, 0.01)
}

test "a link joins any two poses, with no corner" (a: (i8, i8, u8), b: (i8, i8, u8), bow: i8) {
  (from, to) = (pose(a.0, a.1, a.2), pose(b.0, b.1, b.2))
  link = Link(from, to, bow: F32(bow) / 30)
  path = Path([from.ahead(-1).at] + link.points() + [to.ahead(1).at])

  // Straight steps cut a curve short, by up to 0.015%.
  expect path.length().is_near(link.length() + 2, 0.05 + link.length() * 0.0002)
  for k in 2..path.points.size {
    before = (path.points[k - 1] - path.points[k - 2]).normalize_or_zero()
    after = (path.points[k] - path.points[k - 1]).normalize_or_zero()
    expect before.dot(after) > 0.97
  }
}

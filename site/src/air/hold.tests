import shading { vec2 }

const hold = Hold { fix: vec2(20, 5), outward: 0, length: 15 }

test "every level's lap starts and ends at the fix, heading the same way" (level: Level) {
  oval = hold.oval(level)
  for pose in [oval.start(), oval.end(), hold.way_in(level).end()] {
    expect (pose.at - hold.fix).length() < 0.01
    expect pose.forward().dot(hold.exit().forward()) > 0.99
  }
}

test "each level reaches farther than the one below it" {
  tips = List.filled_by(8, level => hold.oval(level).points.map(point => point.x).max() else 0)
  expect tips[0].is_near(30.8, 0.01)
  for level in 1..8 { expect (tips[level] - tips[level - 1]).is_near(0.9, 0.01) }
}

test "a loop's footprint lies along it, in hundredths of a mile" {
  Footprint { near, far } = hold.footprint()
  expect near == Disc { x: 2570, y: 500, radius: 720 }
  expect far == Disc { x: 3140, y: 500, radius: 720 }
}

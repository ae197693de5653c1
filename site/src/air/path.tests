import shading { vec2 }

test "a path is measured along its bends, and stops at its ends" {
  path = Path([vec2(0, 0), vec2(4, 0), vec2(4, 0), vec2(4, 2)])
  expect path.length() == 6 and path.points.size == 3
  expect path.pose_at(1) == Pose { at: vec2(1, 0), heading: 0 }
  expect path.pose_at(5).at == vec2(4, 1) and path.pose_at(5).heading.is_near(1.571, 0.001)
  expect path.pose_at(-1).at == vec2(0, 0) and path.pose_at(9).at == vec2(4, 2)
  expect path.resampled(3) == [vec2(0, 0), vec2(3, 0), vec2(4, 2)]
}

test "a place is measured to the nearest point on a path, which needn't be a corner" {
  path = Path([vec2(0, 0), vec2(4, 0), vec2(4, 2)])
  expect [vec2(1, 0), vec2(2, -1), vec2(6, 1), vec2(-3, 4)].map(at => path.distance_to(at))
    == [0, 1, 2, 5]
  expect Path([vec2(3, 4)]).distance_to(vec2(0, 0)) == 5
}

test "a path of one point stays there" {
  expect Path([vec2(3, 4), vec2(3, 4)]).end().at == vec2(3, 4)
}

// A line across the map that an aircraft can follow.
import shading { Vec2, direction, saturate }

// A place, and the way that something there faces, in radians clockwise from east.
pub data Pose { at: Vec2, heading: F32 }

pub fn Pose.forward(self) -> Vec2 { direction(@heading) }

pub fn Pose.ahead(self, miles: F32) -> Pose { Pose { ..self, at: @at + @forward() * miles } }

pub fn heading_of(vector: Vec2) -> F32 { vector.y.atan2(vector.x) }

// `miles` says how far along the path each point is.
pub type Path { pub readonly points: List<Vec2>, pub readonly miles: List<F32> }
  where points.size == miles.size and points.size > 0

// Points that are closer than this don't give a heading that can be trusted.
const least_step: F32 = 0.01

pub fn Path.new(through: [Vec2]) -> Path {
  require through.size > 0

  var points: List<Vec2> = [through[0]], miles: List<F32> = [0]
  for point in through {
    step = (point - points[points.size - 1]).length()
    if step < least_step { continue }
    points.push(point)
    miles.push(miles[miles.size - 1] + step)
  }

  Path { points, miles }
}

pub fn Path.length(self) -> F32 { @miles[@miles.size - 1] }

pub fn Path.start(self) -> Pose { @pose_at(0) }

pub fn Path.end(self) -> Pose { @pose_at(@length()) }

// Past either end, this is the pose at that end.
pub fn Path.pose_at(self, miles: F32) -> Pose {
  if @points.size == 1 { return Pose { at: @points[0], heading: 0 } }
  next = @miles.partition_point(passed => passed <= miles).clamp(1, @points.size - 1)
  (from, to) = (@points[next - 1], @points[next])
  share = saturate((miles - @miles[next - 1]) / (@miles[next] - @miles[next - 1]))
  Pose { at: from.mix(to, share), heading: heading_of(to - from) }
}

// Evenly spaced points from one end to the other, no farther apart than `spacing`.
pub fn Path.resampled(self, spacing: F32) -> List<Vec2> {
  steps = (@length() / spacing).ceil().to_int_clamped(1, 10_000)
  List.filled_by(steps + 1, k => @pose_at(@length() * F32(k) / F32(steps)).at)
}

// The stretch between two distances along the path.
pub fn Path.part(self, from: F32, to: F32) -> Path {
  var points: List<Vec2> = [@pose_at(from).at]
  for k, point in @points {
    if from < @miles[k] < to { points.push(point) }
  }

  Path(points + [@pose_at(to).at])
}

// How near it comes to a place, at its points or between them.
pub fn Path.distance_to(self, place: Vec2) -> F32 {
  var nearest = (@points[0] - place).length()
  for k in 1..@points.size {
    nearest = min(nearest, distance_to_line(place, @points[k - 1], @points[k]))
  }

  nearest
}

pub fn distance_to_line(place: Vec2, from: Vec2, to: Vec2) -> F32 {
  along = saturate((place - from).dot(to - from) / (to - from).length_squared())
  (place - from.mix(to, along)).length()
}

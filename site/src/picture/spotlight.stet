// The aircraft that's picked: a ring round it, and its way ahead. They're green, which no trail is,
// and have a dark edge, so that they show over the brightest petal.
import gpu
import graphics { RenderPass }
import math { tau }
import shading { Quad, Vec2, black, direction, rgb }
import ../air/flight { Flight }
import ../air/path { Path, distance_to_line }
import ./aircraft { size_of }
import ./lens { Lens }

const green = rgb(0.25, 2.2, 0.2)
const ring_sides = 32

// Each coat of paint has its color, and half its width in pixels.
const coats = [(black, F32(3)), (green, F32(1.1))]

data Stretch { from: Vec2, to: Vec2 }

// `way_ahead` is what it will fly after its present leg.
pub fn draw(edit pass: RenderPass, flight: Flight, way_ahead: [Path], time: F64, lens: Lens) {
  paths = [flight.leg.rest_from(time), ring(flight, time, lens)] + way_ahead
  stretches = gpu.Buffer.of(paths.flat_map(stretches_of))
  for (color, pixels) in coats {
    pass.draw_quads(
      stretches,
      :alpha,
      stretch => Quad.stroke(stretch.from, stretch.to, (pixels + 1) * lens.pixel()),
      (pixel, stretch) => {
        distance = distance_to_line(pixel.position_2d(), stretch.from, stretch.to)
        color.with_alpha(lens.line(distance, pixels * lens.pixel()))
      },
    )
  }
}

fn ring(flight: Flight, time: F64, lens: Lens) -> Path {
  (center, radius) = (flight.leg.pose_at(time).at, size_of(flight.weight) + 9 * lens.pixel())
  Path(
    List.filled_by(ring_sides + 1, k => center + direction(F32(k) / F32(ring_sides) * tau) * radius)
  )
}

fn stretches_of(path: Path) -> List<Stretch> {
  List.filled_by(path.points.size - 1, k => Stretch {
    from: path.points[k],
    to: path.points[k + 1],
  })
}

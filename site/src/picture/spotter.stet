// The view from the airport's fence, looking up the final approach at the line of landing lights.
// It's a flat painting, in which far things are smaller and nearer to one vanishing point.
import browser
import gpu
import graphics { RenderPass }
import shading { Camera2d, Quad, Rgb, Vec2, fract, rgb, saturate, smoothstep, vec2 }
import ../air/flight { Flight }
import ../air/path { heading_of }
import ../air/runway { Approach, final_seconds }
import ../air/tower { Tower }
import ./aircraft { color_of, outside_spar, size_of }
import ./film
import ./lights { Light }
import ./skyline { horizon }

pub const picture_size = vec2(160, 100)
const vanishing_point = vec2(128, horizon)

// The threshold is this far ahead of the spotter, this far to the left, and this far below.
const ahead_miles: F32 = 9
const aside_miles: F32 = 7.4
const below_miles: F32 = 0.9

// The glide is drawn far steeper than life, or the lights would all be on top of each other.
const gate_height: F32 = 17

// A place in the picture, and how many of its units a mile takes up there.
data Spot { at: Vec2, scale: F32 }

// `out` is measured from the threshold toward the gate, and `right` is as the spotter sees it.
fn spot(out: F32, right: F32, height: F32) -> Spot {
  scale = 100 / (ahead_miles + out)
  Spot { at: vanishing_point + vec2(right - aside_miles, below_miles - height) * scale, scale }
}

// An aircraft seen from the front. `span` reaches from its middle to a wingtip.
pub data Sighting { at: Vec2, span: F32, color: Rgb, presence: F32 }

// The spotter stands by the runway of the next landing.
fn watched_approach(tower: Tower) -> Approach {
  next = tower.line.slots.first() else return tower.approach
  tower.flights[next.arrival.ticket].approach
}

// They're sorted from far to near.
pub fn sightings(tower: Tower, time: F64) -> List<Sighting> {
  approach = watched_approach(tower)
  landing_here = tower.flights.values().filter(flight => flight.approach == approach)
  landing_here.filter_map(flight => sighting_of(flight, time)).sorted_by(seen => seen.span)
}

fn sighting_of(flight: Flight, time: F64) -> Sighting? {
  seconds_left = F32(F64(flight.leg.ends_at) - time)
  (height, presence): (F32, F32) = match flight.leg.stage {
    :inbound(_) | :holding(_) => return none
    :fanning => (gate_height + seconds_left * 0.014, smoothstep(260, 40, seconds_left))
    :on_final => (gate_height * seconds_left / F32(final_seconds), 1)
    :landed => (0, smoothstep(0.55, 0.1, flight.leg.progress(time)))
  }

  threshold = flight.approach.threshold
  offset = flight.leg.pose_at(time).at - threshold.at
  out = -offset.dot(threshold.forward())
  if presence == 0 or out < -ahead_miles / 2 { return none }
  size = size_of(flight.weight)
  seen = spot(out, offset.cross(threshold.forward()), height + size * 0.25)
  Sighting { at: seen.at, span: size * seen.scale * 1.25, color: color_of(flight.weight), presence }
}

pub fn draw(canvas: HTMLCanvasElement, tower: Tower, time: F64, seconds: F32) {
  pixel = picture_size.y / F32(max(canvas.height, 1))
  facing = heading_of(-watched_approach(tower).threshold.forward())
  all = sightings(tower, time)
  film.develop(canvas, 0.06, (edit pass) => {
    pass.camera = Camera2d { top_left: Vec2.zero(), size: picture_size }
    pass.fill(fragment => skyline.color_at(fragment.position_2d(), facing, pixel, seconds))
    lights.draw(edit pass, ground_lights(seconds), pixel)
    draw_silhouettes(edit pass, all, pixel)
    lights.draw(edit pass, all.flat_map(seen => seen.lights()), pixel)
  })
}

fn draw_silhouettes(edit pass: RenderPass, all: [Sighting], pixel: F32) {
  pass.draw_quads(
    gpu.Buffer.of(all),
    :alpha,
    seen => Quad.square(seen.at, seen.span * 1.1),
    (fragment, seen) => {
      offset = (fragment.position_2d() - seen.at) / seen.span
      outside = outside_airframe(vec2(offset.x.abs(), offset.y)) * seen.span
      rgb(0.003, 0.003, 0.01).with_alpha(saturate(0.5 - outside / pixel) * seen.presence)
    },
  )
}

// The distance to half of an aircraft that's seen from the front, whose wingtip is 1 from its
// middle.
fn outside_airframe(at: Vec2) -> F32 {
  wing = outside_spar(at, vec2(0, 0.06), vec2(1, -0.06), 0.04, 0.008)
  tailplane = outside_spar(at, vec2(0, -0.07), vec2(0.36, -0.12), 0.02, 0.008)
  fin = outside_spar(at, vec2(0, 0), vec2(0, -0.45), 0.03, 0.01)
  engine = (at - vec2(0.34, 0.11)).length() - 0.065
  min(min(at.length() - 0.12, engine), min(wing, min(tailplane, fin)))
}

// From the front, the green wingtip is on the left.
fn Sighting.lights(self) -> List<Light> {
  (tip, rise) = (vec2(@span, 0), vec2(0, @span * -0.06))
  pearl = @color.mix(rgb(1, 0.9, 0.7), 0.3) * (@presence * 7)
  [
    Light { at: @at + vec2(0, @span * 0.08), radius: 0.5 + @span * 0.06, color: pearl },
    Light { at: @at + rise - tip, radius: @span * 0.03, color: rgb(0.1, 2, 0.5) * @presence },
    Light { at: @at + rise + tip, radius: @span * 0.03, color: rgb(3, 0.1, 0.05) * @presence },
  ]
}

// The runway's edges, its green threshold, and the lights that lead in to it.
fn ground_lights(seconds: F32) -> List<Light> {
  var all = List<Light>()
  for k in 0..14 {
    flash = fract(-seconds * 0.9 - F32(k) * 0.04).powi(12)
    all.push(ground_light(F32(k + 1) * 0.7, 0, rgb(1, 0.85, 0.6) * (1 + flash * 5)))
    all.push(ground_light(0, (F32(k) - 6.5) * 0.17, rgb(0.1, 1.6, 0.5)))
    for side in [-1, 1] {
      all.push(ground_light(F32(k + 1) * -0.3, F32(side) * 1.1, rgb(2, 1.4, 0.7)))
    }
  }

  all
}

fn ground_light(out: F32, right: F32, color: Rgb) -> Light {
  seen = spot(out, right, 0)
  Light { at: seen.at, radius: seen.scale * 0.03, color }
}

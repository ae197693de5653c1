// The aircraft, from above: a silhouette, its lights, and the wake that it leaves on final
// approach.
import gpu
import graphics { RenderPass }
import shading { Quad, Rgb, Rgba, Vec2, exp, fract, random, rgb, saturate, sin, smoothstep, vec2 }
import ../air/flight { Flight }
import ../air/runway { final_speed }
import ../air/tower { Tower }
import ../rules/wake { Weight, gap }
import ./lens { Lens }
import ./lights { Light }

const shadow_miles: F32 = 0.75

pub table color_of(weight: Weight) -> Rgb {
  :light  => rgb(0.12, 0.8, 1.2)
  :medium => rgb(1, 0.9, 0.85)
  :heavy  => rgb(1.2, 0.45, 0.06)
}

// Half the wingspan, in miles. They're drawn far larger than life, but shrink as they come down.
pub table size_of(weight: Weight) -> F32 {
  :light  => 0.7
  :medium => 0.92
  :heavy  => 1.3
}

// `presence` fades it in and out, and `lamp` is how bright its landing light is, both from 0 to 1.
// `wake` is in miles, and reaches as far back as the next aircraft has to stay.
pub data Aircraft {
  at: Vec2,
  forward: Vec2,
  size: F32,
  color: Rgb,
  presence: F32,
  lamp: F32,
  wake: F32,
  luck: F32,
}

pub fn all_at(time: F64, tower: Tower) -> List<Aircraft> {
  tower.flights.map((_, flight) => seen_at(time, flight, tower))
}

fn seen_at(time: F64, flight: Flight, tower: Tower) -> Aircraft {
  (pose, progress) = (flight.leg.pose_at(time), flight.leg.progress(time))
  seconds_left = F32(F64(flight.leg.ends_at) - time)
  (presence, lamp): (F32, F32) = match flight.leg.stage {
    :inbound(_) => (smoothstep(0, 0.06, progress), 0)
    :holding(_) => (1, 0)
    :fanning => (1, smoothstep(260, 60, seconds_left))
    :on_final => (1, 1)
    :landed => (smoothstep(1, 0.5, progress), smoothstep(0.7, 0, progress))
  }

  flown = (pose.at - flight.approach.gate().at).length()
  Aircraft {
    at: pose.at,
    forward: pose.forward(),
    size: size_of(flight.weight) * (if flight.leg.stage == :landed { 0.7 } else { 1 - lamp * 0.3 }),
    color: color_of(flight.weight),
    presence,
    lamp,
    wake: if flight.leg.stage == :on_final { min(wake_miles(flight, tower), flown) } else { 0 },
    luck: random(flight.ticket),
  }
}

fn wake_miles(flight: Flight, tower: Tower) -> F32 {
  place = tower.place_of(flight.ticket) else return 0
  follower = tower.line.slots.get(place + 1) else return 0
  F32(gap(flight.weight, follower.arrival.weight)) * final_speed
}

// `seconds` is the time on the viewer's own clock, which runs the strobes.
pub fn draw(edit pass: RenderPass, all: [Aircraft], lens: Lens, seconds: F32) {
  buffer = gpu.Buffer.of(all)
  pass.draw_quads(
    buffer,
    :add,
    aircraft => Quad.stroke(aircraft.at - aircraft.forward * aircraft.wake, aircraft.at, 1.5),
    (pixel, aircraft) => {
      aircraft.color.with_alpha(aircraft.wake_at(pixel.position_2d(), lens, seconds) * 1.1)
    },
  )
  pass.draw_quads(
    buffer,
    :premultiplied,
    aircraft => Quad.square(aircraft.at, aircraft.size * 1.4 + shadow_miles),
    (pixel, aircraft) => aircraft.color_at(pixel.position_2d(), lens),
  )
  lights.draw(edit pass, all.flat_map(aircraft => aircraft.lights(seconds)), lens.pixel())
}

// A soft shadow around the silhouette keeps it from being lost in a bright petal.
fn Aircraft.color_at(self, place: Vec2, lens: Lens) -> Rgba {
  outside = outside_airframe(@local(place) / @size) * @size
  paint = @color * (1.5 * saturate(0.6 - outside / lens.pixel()))
  paint.with_alpha(smoothstep(shadow_miles * (1 - @lamp * 0.7), 0, outside) * 0.94) * @presence
}

// How far a place is ahead of the aircraft, and how far to either side.
fn Aircraft.local(self, place: Vec2) -> Vec2 {
  vec2((place - @at).dot(@forward), (place - @at).cross(@forward).abs())
}

// A vortex trails from each wingtip, and weaves as it dies away.
fn Aircraft.wake_at(self, place: Vec2, lens: Lens, seconds: F32) -> F32 {
  Vec2 { x, y } = @local(place)
  age = -x / max(@wake, 0.01)
  if age < 0 or age > 1 { return 0 }
  spread = @size * (0.85 - age * 0.5 + sin(x * 3.5 + seconds * 5) * age * 0.14)
  lens.line(y - spread, 0.045) * smoothstep(1, 0.2, age) * smoothstep(0.3, 0.7, -x / @size)
}

// The distance to half of a plane whose wingtip is 1 from its middle. It's negative inside.
fn outside_airframe(at: Vec2) -> F32 {
  body = outside_spar(at, vec2(0.8, 0), vec2(-0.85, 0), 0.13, 0.08)
  wing = outside_spar(at, vec2(0.14, 0), vec2(-0.36, 0.95), 0.19, 0.04)
  tail = outside_spar(at, vec2(-0.72, 0), vec2(-0.95, 0.36), 0.1, 0.035)
  min(body, min(wing, tail))
}

// A spar is a line whose radius tapers from one end to the other.
pub fn outside_spar(at: Vec2, root: Vec2, tip: Vec2, root_radius: F32, tip_radius: F32) -> F32 {
  along = saturate((at - root).dot(tip - root) / (tip - root).length_squared())
  (at - root.mix(tip, along)).length() - root_radius - (tip_radius - root_radius) * along
}

// The landing light is the pearl. The wingtips show red and green, and flash white.
fn Aircraft.lights(self, seconds: F32) -> List<Light> {
  (wings, right) = (@at - @forward * (@size * 0.36), @forward.perpendicular() * @size)
  strobe = rgb(3, 3, 3) * exp(fract(seconds * 0.6 + @luck) * -22)
  [
    Light { at: @at, radius: @size * 0.9, color: @color * (0.06 * @presence) },
    Light {
      at: @at + @forward * (@size * 0.55),
      radius: 0.14 + @size * 0.2,
      color: @color.mix(rgb(1, 0.9, 0.7), 0.4) * (@lamp * 8),
    },
    Light { at: wings - right, radius: 0.09, color: (rgb(2, 0.1, 0.05) + strobe) * @presence },
    Light { at: wings + right, radius: 0.09, color: (rgb(0.1, 1.6, 0.4) + strobe) * @presence },
  ]
}

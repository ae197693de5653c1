// The city at dusk, seen from above. It has no state, since a place alone says what's there.
import shading {
  Rgb, Vec2, direction, exp, floor, fract, noise, random, rgb, saturate, sin, smoothstep, vec2,
}
import ./lens { Lens }

const district_miles: F32 = 7.5
const block_miles: F32 = 0.62

const sodium = rgb(1, 0.46, 0.14)
const mercury = rgb(0.55, 0.75, 1)

pub fn color_at(at: Vec2, lens: Lens) -> Rgb {
  // The sun has just set in the west, and the water catches what's left of it.
  afterglow = smoothstep(70, -110, at.x + at.y * 0.3)
  inland = miles_inland(at)
  ripples = noise(at * vec2(0.25, 1.4)) * 0.25 + 0.8
  water = rgb(0.004, 0.014, 0.04).mix(rgb(0.045, 0.026, 0.062), afterglow * afterglow) * ripples
  shallows = rgb(0.002, 0.008, 0.014) * exp(min(inland, 0) * 0.6)

  crowding = crowding_at(at, inland)
  ground = rgb(0.002, 0.004, 0.012).mix(rgb(0.009, 0.006, 0.018), afterglow)
  land =
    ground * (0.6 + hills(at) * 0.8) + sodium * (crowding * 0.006) + streets(at, crowding, lens)
  (water + shallows).mix(land, smoothstep(-lens.pixel(), lens.pixel(), inland))
}

fn hills(at: Vec2) -> F32 {
  noise(at * 0.06 + vec2(31, 7)) * 0.6
    + noise(at.rotate(vec2(0.13, 0.11))) * 0.28
    + noise(at * 0.55) * 0.12
}

// Roughly how far it is to the sea or the river, which is negative on the water.
fn miles_inland(at: Vec2) -> F32 {
  roughness = hills(at) - 0.5
  to_sea = 52 + at.x * 0.62 - at.y * 0.55 + roughness * 34
  river_y = 17 + sin(at.x * 0.11 + 0.6) * 4.5 + sin(at.x * 0.27) * 1.7 - at.x * 0.12
  river_width = 0.3 + smoothstep(50, -60, at.x).powi(2) * 1.7
  min(to_sea, (at.y - river_y).abs() * 0.85 - river_width + roughness)
}

// How built up a place is, from 0 in the fields to 1 downtown. People settle along the water.
fn crowding_at(at: Vec2, inland: F32) -> F32 {
  downtown = exp(-(at - vec2(-14, 16)).length_squared() / 1500)
  towns = noise(at * 0.085 + vec2(3, 50)) * 0.65 + noise(at * 0.3) * 0.35
  saturate(downtown * 0.75 + exp(-inland.abs() * 0.2) * 0.2 + (towns - 0.58) * 1.9)
}

// Each district has its own grid of streets, and avenues run along the borders between them.
fn streets(at: Vec2, crowding: F32, lens: Lens) -> Rgb {
  bent = at + vec2(noise(at * 0.16), noise(at * 0.16 + vec2(9, 9))) * 1.5
  district = district_at(bent)
  blocks = bent.rotate(direction(district.luck * 9)) / block_miles
  to_street = (blocks.map(fract) - vec2(0.5, 0.5)).abs() * block_miles
  corner = luck_of(blocks.map(floor))

  side_street = lens.line(min(to_street.x, to_street.y), 0.02) * smoothstep(0.1, 0.9, crowding)
  lamp = lens.line(to_street.length(), 0.03 + corner * corner * 0.04)
    * smoothstep(0, 0.5, crowding + 0.04 - fract(corner * 37))
  avenue = lens.line(district.to_border, 0.035) * (0.04 + crowding) * (0.4 + noise(at * 2.5))
  tint = sodium.mix(mercury, smoothstep(0.6, 0.9, fract(district.luck * 13) * 0.6 + corner * 0.4))
  tint * (side_street * noise(blocks * 0.7) * 0.11 + lamp * 0.45) + sodium * (avenue * 0.12)
}

data District { luck: F32, to_border: F32 }

// A place belongs to the nearest of some scattered centers, of which each square has one.
fn district_at(at: Vec2) -> District {
  scaled = at / district_miles
  var nearest = vec2(9, 0), runner_up = vec2(0, 9), luck: F32 = 0
  for k in 0..9 {
    square = scaled.map(floor) + vec2(F32(k % 3 - 1), F32(k / 3 - 1))
    its_luck = luck_of(square)
    to_center = square + vec2(its_luck, fract(its_luck * 61)) - scaled
    if to_center.length_squared() < nearest.length_squared() {
      (runner_up, nearest, luck) = (nearest, to_center, its_luck)
    } else if to_center.length_squared() < runner_up.length_squared() {
      runner_up = to_center
    }
  }

  to_border = ((nearest + runner_up) / 2).dot((runner_up - nearest).normalize_or_zero())
  District { luck, to_border: to_border * district_miles }
}

fn luck_of(square: Vec2) -> F32 {
  random(square.x.to_int_clamped(-9999, 9999) * 20_011 + square.y.to_int_clamped(-9999, 9999))
}

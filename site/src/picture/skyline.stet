// The backdrop of the spotter's view: the dusk sky, the city along the horizon, and the fence. The
// picture is 160 wide and 100 high.
import shading { Rgb, Vec2, cos, exp, floor, fract, noise, random, rgb, saturate, smoothstep, vec2 }

pub const horizon: F32 = 78

const zenith = rgb(0.008, 0.014, 0.07)
const mauve = rgb(0.11, 0.045, 0.17)
const eastern_glow = rgb(1, 0.3, 0.2)
const western_glow = rgb(2.4, 0.75, 0.1)
const silhouette = rgb(0.003, 0.003, 0.008)

// `heading` is the way that the spotter faces, and `pixel` is the size of one pixel.
pub fn color_at(at: Vec2, heading: F32, pixel: F32, seconds: F32) -> Rgb {
  // Each way that the spotter can face has its own stretch of the panorama.
  around = vec2(at.x + heading * 160, at.y)
  behind = if at.y > horizon {
    field(at)
  } else {
    buildings_over(sky(around, heading, seconds), around)
  }

  behind.mix(silhouette, saturate(0.5 - outside_onlookers(at) / pixel))
}

fn sky(at: Vec2, heading: F32, seconds: F32) -> Rgb {
  height = (horizon - at.y) / horizon
  glow = eastern_glow.mix(western_glow, 0.6 - cos(heading) * 0.4)
  clear = mauve.mix(zenith, smoothstep(0, 0.85, height)) + glow * exp(height * -7.5)
  streaks = noise(vec2(at.x * 0.018 + seconds * 0.02, at.y * 0.2)) * 0.7
    + noise(vec2(at.x * 0.06 + seconds * 0.03, at.y * 0.55)) * 0.3
  clear.mix(
    mauve * 0.35 + glow * 0.1,
    smoothstep(0.55, 0.85, streaks) * smoothstep(0.8, 0.2, height),
  )
}

// A pale row of buildings stands behind a dark one, which has its windows lit.
fn buildings_over(sky_color: Rgb, at: Vec2) -> Rgb {
  height = horizon - at.y
  if height < roof_height(at.x / 3.6) {
    room = at * 1.3
    is_lit = luck_of(floor(room.x) * 31 + floor(room.y) * 977) > 0.88 and fract(room.y) < 0.6
    return if is_lit { rgb(0.8, 0.42, 0.12) } else { rgb(0.008, 0.006, 0.02) }
  }

  if height < roof_height(at.x / 2.3 + 400) + 2 {
    sky_color.mix(mauve * 0.3, 0.7)
  } else {
    sky_color
  }
}

fn roof_height(along: F32) -> F32 {
  plot = floor(along)
  1 + luck_of(plot) * (1.5 + noise(vec2(plot * 0.14, 0)).powi(3) * 17)
}

fn luck_of(whole_number: F32) -> F32 { random(whole_number.to_int_clamped(-999_999, 999_999)) }

fn field(at: Vec2) -> Rgb {
  rgb(0.012, 0.01, 0.03) + mauve * (exp((horizon - at.y) * 0.12) * 0.3)
}

// The distance to two people and the rail that they lean on. It's negative inside them.
fn outside_onlookers(at: Vec2) -> F32 {
  rail = max((at.y - 91).abs() - 0.3, 104 - at.x)
  posts = max((fract(at.x / 13) * 13 - 1).abs() - 0.4, max(89.5 - at.y, 104 - at.x))
  people = min(outside_person(at - vec2(143, 67)), outside_person((at - vec2(132, 74)) * 1.3) / 1.3)
  min(min(rail, posts), people)
}

// `at` is measured from the middle of the head.
fn outside_person(at: Vec2) -> F32 {
  head = (at * vec2(1.12, 1)).length() - 3.1
  neck = vec2(at.x, max((at.y - 3).abs() - 2, 0)).length() - 1.4
  body = vec2(max(at.x.abs() - 1.6, 0), min(at.y - 8.4, 0)).length() - 4.2
  min(head, min(neck, body))
}

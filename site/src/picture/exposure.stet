// A long exposure of the sky. Each leg is recorded as it begins, as streaks that say when they'll
// be flown. So one shader draws the path ahead of an aircraft, its bright tail, and hours of old
// ones.
import gpu
import graphics { RenderPass }
import shading { Quad, Rgb, Vec2, clamp, exp, fract, mix, rgb, smoothstep }
import ../air/flight { Leg }
import ../air/tower { Tower }
import ../rules/stacks { level_count }
import ./lens { Lens }

// A streak has faded away after this long.
const memory_seconds = 8 * 3600

// Streaks are sent to the GPU for good in sheets, each of which covers this long.
const sheet_seconds = 900

// The colors run from the cold of the routes, down through the levels, to the warmth of the runway.
const route_blue = rgb(0.01, 0.5, 1)
const high_violet = rgb(0.3, 0.12, 1)
const low_rose = rgb(1, 0.08, 0.42)
const fan_coral = rgb(1.5, 0.2, 0.16)
const final_gold = rgb(1.7, 0.62, 0.1)
const cold_ash = rgb(0.2, 0.13, 1)

// The times are seconds after its sheet's `origin`, which keeps them small enough for an F32.
data Streak { from: Vec2, to: Vec2, starts: F32, ends: F32, color: Rgb, is_foreseen: Bool }

type Sheet { origin: Int, streaks: gpu.Buffer<Streak> }

// `fresh` is the sheet that's being filled, and has been since `origin`.
pub type Exposure { sheets: List<Sheet> = [], origin: Int, fresh: List<Streak> }

// A new exposure has only the legs that are being flown.
pub fn Exposure.new(tower: Tower) -> Exposure {
  origin = tower.line.now
  Exposure {
    origin,
    fresh: tower.flights.values().flat_map(flight => streaks_of(flight.leg, origin)),
  }
}

// Call this after each of the tower's seconds.
pub fn Exposure.record(edit self, tower: Tower) {
  now = tower.line.now
  if now - @origin >= sheet_seconds {
    @sheets.retain(sheet => now - sheet.origin < memory_seconds + 2 * sheet_seconds)
    @sheets.push(Sheet { origin: @origin, streaks: gpu.Buffer.of(@fresh) })
    (@origin, @fresh) = (now, [])
  }

  for _, flight in tower.flights {
    if flight.leg.starts_at == now { @fresh += streaks_of(flight.leg, @origin) }
  }
}

// A streak goes on for as long as the aircraft flies nearly straight.
fn streaks_of(leg: Leg, origin: Int) -> List<Streak> {
  var streaks = List<Streak>(), starts = leg.starts_at, from = leg.pose_at(F64(leg.starts_at))
  for second in leg.starts_at + 1..=leg.ends_at {
    to = leg.pose_at(F64(second))
    is_straight = from.forward().dot(to.forward()) > 0.995
    if is_straight and second - starts < 40 and second < leg.ends_at { continue }
    streaks.push(Streak {
      from: from.at,
      to: to.at,
      starts: F32(starts - origin),
      ends: F32(second - origin),
      color: color_of(leg, second),
      is_foreseen: leg.stage == :fanning,
    })

    (starts, from) = (second, to)
  }

  streaks
}

// Where everyone flies the same line, each leaves less light, or it would outshine the aircraft.
fn color_of(leg: Leg, second: Int) -> Rgb {
  progress = leg.progress(F64(second))
  match leg.stage {
    :inbound(_) =>
      route_blue.mix(high_violet, progress.powi(3)) * (smoothstep(0, 0.3, progress) * 0.6)
    :holding(level) => low_rose.mix(high_violet, F32(level) / F32(level_count - 1)) * 0.75
    :fanning => {
      fan_coral.mix(final_gold, smoothstep(0, 0.7, progress)) * mix(1, 0.25, progress.powi(5))
    }
    :on_final => final_gold * 0.1
    :landed => final_gold * (0.1 - progress * 0.1)
  }
}

pub fn Exposure.draw(self, edit pass: RenderPass, time: F64, lens: Lens) {
  for sheet in @sheets {
    draw_streaks(edit pass, sheet.streaks, F32(time - F64(sheet.origin)), lens)
  }

  draw_streaks(edit pass, gpu.Buffer.of(@fresh), F32(time - F64(@origin)), lens)
}

fn draw_streaks(edit pass: RenderPass, streaks: gpu.Buffer<Streak>, now: F32, lens: Lens) {
  // Lines are a pixel wide at any zoom, so in a small picture more of them pile up.
  gain = clamp(0.115 / lens.pixel(), 0.4, 1.8)
  pass.draw_quads(
    streaks,
    :add,
    streak => streak.quad(lens.pixel() * 1.3),
    (pixel, streak) => {
      flown_at = mix(streak.starts, streak.ends, pixel.uv.x)
      across = 1 - (pixel.uv.y * 2 - 1).abs()
      streak.tint(now - flown_at)
        .with_alpha(gain * across * streak.brightness(now - flown_at, flown_at))
    },
  )
}

// Its ends are square, so that where two streaks meet, their light isn't added twice.
fn Streak.quad(self, half_width: F32) -> Quad {
  across = (@to - @from) / 2
  down = across.normalize_or_zero().perpendicular() * half_width
  Quad { center: @from + across, across, down }
}

// A streak cools to violet as it ages, since a dim gold would only look brown.
fn Streak.tint(self, age: F32) -> Rgb {
  @color.mix(
    cold_ash * max(@color.r, @color.b),
    smoothstep(0, F32(memory_seconds) * 0.8, age) * 0.75,
  )
}

// The path that an aircraft has been given through the fan is dashed ahead of it.
fn Streak.brightness(self, age: F32, flown_at: F32) -> F32 {
  if age < 0 {
    return if @is_foreseen and fract(flown_at / 12) < 0.4 { 0.16 } else { 0 }
  }

  lasting = smoothstep(F32(memory_seconds), F32(memory_seconds) / 3, age) * 0.1
  lasting + exp(-age / 2000) * 0.14 + exp(-age / 45) * 1.6
}

// Wisps of thin cloud, which show the way that the wind is blowing.
import gpu
import graphics { RenderPass }
import shading { Quad, Vec2, fract, modulo, noise, random, rgb, smoothstep, vec2 }
import ../air/wind { Wind }
import ./lens { Lens }

const wisp_count = 300
const miles_a_second: F32 = 5
const wisp_color = rgb(0.4, 0.5, 0.9)

// The wisps fill a square this many miles wide. One that leaves by an edge comes back at the other.
const field_miles: F32 = 260

// `blown` is how far the air has moved, and `along` is the way that it's moving now.
pub data Breeze { blown: Vec2 = Vec2.zero(), along: Vec2 = vec2(1, 0) }

// The wisps keep to the viewer's clock, since at the world's pace they'd be a blur.
pub fn Breeze.blow(edit self, wind: Wind, real_seconds: F32) {
  @along = wind.drift()
  @blown = (@blown + @along * (real_seconds * miles_a_second)).map(x => modulo(x, field_miles))
}

// `glow` runs from 0 to 1, as the wisp comes and goes.
pub data Wisp { at: Vec2, glow: F32 }

pub fn Breeze.wisps(self, seconds: F32) -> List<Wisp> {
  List.filled_by(wisp_count, k => {
    home = vec2(random(k * 3), random(k * 3 + 1)) + @blown / field_miles
    life = fract(seconds * 0.2 + random(k * 3 + 2))
    Wisp { at: (home.map(fract) - vec2(0.5, 0.5)) * field_miles, glow: life * (1 - life) * 4 }
  })
}

pub fn Breeze.draw(self, edit pass: RenderPass, lens: Lens, seconds: F32) {
  (across, down) = (@along * 7, @along.perpendicular())
  pass.draw_quads(
    gpu.Buffer.of(@wisps(seconds)),
    :add,
    wisp => Quad { center: wisp.at, across, down },
    (pixel, wisp) => {
      // A wisp is brightest at its head, and trails off upwind along a winding streamline.
      along = pixel.uv.x * pixel.uv.x * smoothstep(1, 0.9, pixel.uv.x)
      aside = pixel.uv.y * 2 - 1 + (noise(pixel.position_2d() * 0.14) - 0.5) * 1.7
      wisp_color.with_alpha(lens.line(aside, 0.07) * along * wisp.glow * 0.1)
    },
  )
}

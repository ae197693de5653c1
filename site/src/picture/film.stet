// Turns light into a picture, as a camera's film would: bright things bleed, and fade to white.
import browser
import graphics { Frame, RenderPass, Sampler, Texture }
import shading { Rgb, Vec2, black, exp, transparent, vec2 }

// The glow is worked out on a picture that's this many times smaller each way.
const glow_shrink = 8

// A blur takes this many samples to each side.
const blur_reach = 7

// `bleed` is how much of the light spreads into a glow.
pub fn develop(canvas: HTMLCanvasElement, bleed: F32, draw: fn(edit RenderPass)) {
  var frame = Frame.new(canvas)
  sampler = Sampler { repeats: false, most_mipmaps: 4 }
  light = frame.render_to_texture(frame.width, frame.height, transparent, sampler: sampler, draw)
  smeared = blur(edit frame, light, vec2(1, 0))
  glow = blur(edit frame, smeared, vec2(0, 1))
  frame.render_to_screen(black, (edit pass) => pass.fill(pixel => {
    vignette = 1.1 - (pixel.uv - vec2(0.5, 0.5)).length_squared() * 0.9
    expose((light.sample(pixel.uv).rgb() + glow.sample(pixel.uv).rgb() * bleed) * vignette)
  }))
}

fn blur(edit frame: Frame, source: Texture, along: Vec2) -> Texture {
  (width, height) = (frame.width.ceil_div(glow_shrink), frame.height.ceil_div(glow_shrink))
  step = along / vec2(F32(width), F32(height))
  mip_level = (F32(source.width) / F32(width)).log2()
  frame.render_to_texture(width, height, transparent, (edit pass) => pass.fill(pixel => {
    var sum = black, total: F32 = 0
    for k in -blur_reach..=blur_reach {
      weight = exp(F32(k * k) * -0.08)
      sum += source.sample(pixel.uv + step * F32(k), mip_level).rgb() * weight
      total += weight
    }

    sum / total
  }))
}

// A little of each color spills into the others, so that the brightest lights have white cores.
fn expose(light: Rgb) -> Rgb {
  spill = (light.r + light.g + light.b).powi(2) * 0.012
  light.map(amount => 1 - exp(-(amount + spill)))
}

// Turns light into a picture, as a camera's film would: bright things bleed, and fade to white.
import browser
import graphics { Frame, RenderPass, Sampler }
import shading { Rgb, black, direction, exp, sqrt, transparent, vec2 }

const glow_samples = 20

// Turning by this much each time spreads samples evenly around a point.
const golden_angle: F32 = 2.4

pub fn develop(canvas: HTMLCanvasElement, draw: fn(edit RenderPass)) {
  var frame = Frame.new(canvas)
  sampler = Sampler { repeats: false, most_mipmaps: 5 }
  light = frame.render_to_texture(frame.width, frame.height, transparent, sampler: sampler, draw)

  reach = vec2(F32(frame.height) / F32(frame.width), 1) * 0.03
  blur = max(F32(frame.height) / 110, 1).log2()
  (width, height) = (frame.width.ceil_div(6), frame.height.ceil_div(6))
  glow = frame.render_to_texture(width, height, transparent, (edit pass) => pass.fill(pixel => {
    var sum = black
    for k in 0..glow_samples {
      offset = direction(F32(k) * golden_angle) * (F32(k) / F32(glow_samples))
      sum += light.sample(pixel.uv + offset * reach, blur).rgb()
    }

    sum / F32(glow_samples)
  }))

  frame.render_to_screen(black, (edit pass) => pass.fill(pixel => {
    vignette = 1.1 - (pixel.uv - vec2(0.5, 0.5)).length_squared() * 0.9
    expose((light.sample(pixel.uv).rgb() + glow.sample(pixel.uv).rgb() * 0.4) * vignette)
  }))
}

// A little of each color spills into the others, so that the brightest lights have white cores.
fn expose(light: Rgb) -> Rgb {
  spill = (light.r + light.g + light.b).powi(2) * 0.012
  light.map(amount => 1 - exp(-(amount + spill)))
}

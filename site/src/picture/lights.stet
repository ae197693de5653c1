// Nearly everything on the map is made of small round lights.
import gpu
import graphics { RenderPass }
import shading { Quad, Rgb, Vec2, exp, smoothstep }

// A light's halo reaches this many times as far as its core.
const halo_reach: F32 = 5

pub data Light { at: Vec2, radius: F32, color: Rgb }

// `pixel` is the size of one pixel, in the units of the pass's camera.
pub fn draw(edit pass: RenderPass, lights: [Light], pixel: F32) {
  pass.draw_quads(
    gpu.Buffer.of(lights),
    :add,
    light => Quad.square(light.at, light.drawn_radius(pixel) * halo_reach),
    (fragment, light) => {
      radius = light.drawn_radius(pixel)
      distance = (fragment.position_2d() - light.at).length() / radius
      halo = smoothstep(halo_reach, 0, distance) * 0.12 / (1 + distance * distance)
      light.color.with_alpha((exp(-distance * distance) + halo) * light.radius / radius)
    },
  )
}

// A light that's smaller than a pixel would twinkle as it moved, so it's spread out and dimmed.
fn Light.drawn_radius(self, pixel: F32) -> F32 { max(@radius, pixel * 0.75) }

// What has been drawn: dotted routes and loops, and the runways with their lights.
import gpu
import graphics { RenderPass }
import shading { Quad, Rgb, fract, rgb, smoothstep }
import ../air/hold { Hold, charted_level }
import ../air/layout { Layout, dot_radius, link_to_hold }
import ../air/path { Path }
import ../air/runway { Approach, Runway, runway_half_width }
import ./lens { Lens }
import ./lights { Light }

const ink = rgb(0.3, 0.5, 0.9)
const highlight_mint = rgb(0.5, 2.4, 1.6)
const grass = rgb(0.002, 0.005, 0.009)
const asphalt = rgb(0.02, 0.022, 0.035)
const runway_white = rgb(1, 0.85, 0.6)
const threshold_green = rgb(0.1, 1, 0.4)
const end_red = rgb(1, 0.08, 0.05)
const idle_blue = rgb(0.12, 0.25, 1)

// Dark fields and asphalt, which hide the streets wherever a runway has been laid.
pub fn draw_airfield(edit pass: RenderPass, runways: [Runway], lens: Lens) {
  for (reach, softness, color) in [
    (F32(2.6), F32(1.6), grass),
    (runway_half_width, lens.pixel(), asphalt),
  ] {
    pass.draw_quads(
      gpu.Buffer.of(runways),
      :alpha,
      runway => Quad.stroke(runway.from, runway.to, reach),
      (pixel, runway) => {
        color.with_alpha(
          smoothstep(reach, reach - softness, runway.distance_to(pixel.position_2d()))
        )
      },
    )
  }
}

// A runway stays lit for as long as aircraft need it, even if it has been erased. `seconds` is the
// time on the viewer's own clock, which runs the flashing lights.
pub fn lights_of(layout: Layout, in_use: [Approach], seconds: F32) -> List<Light> {
  var lights = in_use.flat_map(approach => approach_lights(approach, seconds))
  for runway in layout.runways {
    is_idle = in_use.all(approach => approach.runway != runway)
    if is_idle { lights += edge_lights(runway, idle_blue) }
  }

  for hold in layout.holds { lights += hold_lights(hold) }
  for route in layout.routes {
    lights += dotted(route, ink * 0.5)
    lights.push(Light { at: route.start().at, radius: 0.3, color: ink })
    for hold in layout.holds_fed_by(route) {
      lights += dotted(Path(link_to_hold(route, hold, charted_level)), ink * 0.2)
    }
  }

  lights
}

// A string of beads that picks out a stroke, or the part that's under the pointer.
pub fn highlight(path: Path, lens: Lens) -> List<Light> {
  beads = path.resampled(lens.pixel() * 7)
  beads.map(at => Light { at, radius: lens.pixel() * 1.8, color: highlight_mint })
}

fn dotted(path: Path, color: Rgb) -> List<Light> {
  path.resampled(1.1).map(at => Light { at, radius: dot_radius, color })
}

fn hold_lights(hold: Hold) -> List<Light> {
  dotted(hold.outline(), ink * 0.3) + [Light { at: hold.fix, radius: 0.3, color: ink * 2 }]
}

fn edge_lights(runway: Runway, color: Rgb) -> List<Light> {
  across = (runway.to - runway.from).normalize_or_zero().perpendicular() * runway_half_width
  runway.path().points.flat_map(at => [-1, 1].map(side => {
    Light { at: at + across * F32(side), radius: 0.07, color }
  }))
}

// Green marks the threshold and red the far end, and a flash runs along the lights that lead in.
fn approach_lights(approach: Approach, seconds: F32) -> List<Light> {
  threshold = approach.threshold
  far_end = approach.runway.center() * 2 - threshold.at
  var lights = edge_lights(approach.runway, runway_white * 1.6)
  for k in -2..=2 {
    across = threshold.forward().perpendicular() * (F32(k) * 0.28)
    lights.push(Light { at: threshold.at + across, radius: 0.11, color: threshold_green * 2 })
    lights.push(Light { at: far_end + across, radius: 0.1, color: end_red * 2 })
  }

  for k in 1..=10 {
    flash = fract(-seconds * 0.9 - F32(k) * 0.04).powi(12)
    at = threshold.ahead(F32(k) * -0.36).at
    lights.push(Light { at, radius: 0.08, color: runway_white * (0.8 + flash * 6) })
  }

  lights + [Light { at: approach.gate().at, radius: 0.25, color: threshold_green * 0.8 }]
}

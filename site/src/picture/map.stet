// The view from above, drawn from the ground up.
import browser
import ../air/layout { Layout }
import ../air/runway { Approach }
import ./chart
import ./lights
import ./city
import ./film
import ./lens { Lens }

pub fn draw(
  canvas: HTMLCanvasElement,
  lens: Lens,
  layout: Layout,
  approach: Approach,
  seconds: F32,
) {
  film.develop(canvas, (edit pass) => {
    pass.camera = lens.camera()
    pass.fill(pixel => city.color_at(pixel.position_2d(), lens))
    chart.draw_airfield(edit pass, layout.runways, lens)
    lights.draw(edit pass, chart.lights_of(layout, approach, seconds), lens.pixel())
  })
}

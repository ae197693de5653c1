// The view from above, drawn from the ground up.
import browser
import ./city
import ./film
import ./lens { Lens }

pub fn draw(canvas: HTMLCanvasElement, lens: Lens) {
  film.develop(canvas, (edit pass) => {
    pass.camera = lens.camera()
    pass.fill(pixel => city.color_at(pixel.position_2d(), lens))
  })
}

// The inset that shows what the plane spotters see.
import browser
import graphics
import icons
import ../picture/spotter
import ./state
import ./toolbar { IconButton }

var inset: HTMLCanvasElement? = none

// A small window has no room for the inset, and hides it.
pub fn draw(seconds: F32) {
  canvas = @inset else return
  if canvas.client_width == 0 { return }
  graphics.resize_to_display(canvas)
  spotter.draw(canvas, state.world.tower, state.time(), seconds)
}

pub view Fence() {
  var is_large = false

  <figure class="glass spotter" class.large={@is_large}>
    <canvas
      id="spotter"
      role="img"
      aria-label="The line of landing lights, seen from the fence"
      on.mount={@inset = element}
    ></canvas>
    <figcaption>
      "From the fence"
      <IconButton
        label={if @is_large { "Shrink the view" } else { "Enlarge the view" }}
        icon={if @is_large { icons.minimize_2 } else { icons.maximize_2 }}
        on.click={@is_large = not @is_large}
      />
    </figcaption>
  </figure>
}

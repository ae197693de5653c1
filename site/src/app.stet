// The page: it finds a GPU, and then draws each frame.
import browser
import gpu
import graphics
import shading { vec2 }
import ./air/layout { Layout }
import ./air/runway { best_approach }
import ./air/wind { Wind }
import ./picture/lens { Lens }
import ./picture/map

var map_canvas: HTMLCanvasElement? = none
var has_gpu: Bool? = none

// A browser may take its GPU away, as after a long sleep, and then have none for a while.
task find_gpu {
  loop {
    @has_gpu = await gpu.start()
    if @has_gpu == true {
      await gpu.lost()
      @has_gpu = none
    }

    await sleep(2s)
  }
}

task play {
  run while @has_gpu == true and @map_canvas is some(canvas)

  layout = Layout.first()
  approach = best_approach(layout.runways, Wind { bearing: 270 })
  loop {
    now = await Window.next_frame()
    graphics.resize_to_display(canvas)
    map.draw(
      canvas,
      Lens { window: vec2(F32(canvas.client_width), F32(canvas.client_height)) },
      layout,
      approach,
      F32(now / 1000),
    )
  }
}

view Page() {
  <main class="dark">
    <canvas
      id="map"
      role="img"
      aria-label="A city at dusk, from above"
      on.mount={@map_canvas = element}
    ></canvas>
    if @has_gpu == false {
      <p class="alert no-gpu">"This page needs a browser that has WebGPU."</p>
    }
  </main>
}

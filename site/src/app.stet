// The page: it finds a GPU, and then moves the world on and draws it for each frame.
import browser
import gpu
import graphics
import shading { vec2 }
import extra/gestures
import widgets/toasts
import widgets/tooltips
import ./page/board { Board }
import ./page/card { Card }
import ./page/commands
import ./page/controls { Controls }
import ./page/editor
import ./page/fence { Fence }
import ./page/heading { Heading }
import ./page/help { Help }
import ./page/pen { Pen }
import ./page/picking
import ./page/pointer
import ./page/state
import ./page/toolbar { Toolbar }
import ./page/viewport
import ./picture/breeze { Breeze }
import ./picture/map { Scene }

var map_canvas: HTMLCanvasElement? = none
var has_gpu: Bool? = none

// A browser may take its GPU away, as after a long sleep, and then have none for a while.
task find_gpu {
  loop {
    @has_gpu = await gpu.start()
    if @has_gpu == true {
      await gpu.lost()
      @has_gpu = none
    }

    await sleep(2s)
  }
}

task play {
  run while @has_gpu == true and @map_canvas is some(canvas)

  // What the exposure holds is on the GPU, so a new GPU starts a new one.
  state.clear_trails()
  var breeze = Breeze {}
  var last_frame = await Window.next_frame()
  loop {
    now = await Window.next_frame()

    // A hidden tab gets no frames, so the gap is limited.
    elapsed = min(now - last_frame, 100.0) / 1000
    state.advance(elapsed)
    breeze.blow(state.world.wind, F32(elapsed))
    last_frame = now
    draw(canvas, breeze, F32(now / 1000))
  }
}

// `seconds` is the time on the viewer's own clock.
fn draw(canvas: HTMLCanvasElement, breeze: Breeze, seconds: F32) {
  graphics.resize_to_display(canvas)
  viewport.resize(vec2(F32(canvas.client_width), F32(canvas.client_height)))
  scene = Scene {
    world: state.world,
    layout: editor.previewed,
    highlighted: editor.highlighted,
    picked: picking.picked,
    way_ahead: picking.way_ahead,
    breeze,
    lens: viewport.lens,
    time: state.time(),
    seconds,
  }

  map.draw(canvas, scene, state.exposure)
  fence.draw(seconds)
}

view Page() {
  <main class="dark" on.keydown={commands.press(event)}>
    <MapCanvas/>
    <Pen/>
    if commands.shows_panels {
      <div class="left">
        <Heading/>
        if picking.details is some(details) { <Card shown={details}/> }
      </div>
      <Fence/>
      <aside><Controls/><Board/></aside>
    }
    if commands.shows_help { <Help/> }
    <Toolbar/>
    <toasts.ToastList/>
    <tooltips.Tooltips/>
    if @has_gpu == false {
      <p class="alert no-gpu">"This page needs a browser that has WebGPU."</p>
    }
  </main>
}

// A browser sends a tap's click to whatever is there by then, which may be a button on the card
// that the tap brought up. Preventing `touchend` stops that.
view MapCanvas() {
  <canvas
    id="map"
    class="tool-{editor.tool.name}"
    role="application"
    tabindex="0"
    aria-describedby="pen-hint"
    aria-label="A city at dusk, from above. Aircraft circle over it and merge into one line to land, and their trails make a flower."
    on.mount={@map_canvas = element}
    on.keydown={pen.press(event)}
    on.pointerdown={pointer.press(event)}
    on.pointermove={pointer.move(event)}
    on.pointerup={pointer.lift(event)}
    on.pointercancel={pointer.cancel(event)}
    on.pointerleave={viewport.point_away()}
    on.touchend.prevent={}
    on.contextmenu.prevent={}
    on.wheel.prevent={viewport.look_around(gestures.wheel(event, always_zooms: true))}
  ></canvas>
}

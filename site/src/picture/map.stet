// The view from above, drawn from the ground up.
import browser
import ../air/flight { Flight }
import ../air/layout { Layout }
import ../air/path { Path }
import ../air/world { World }
import ./aircraft
import ./breeze { Breeze }
import ./chart
import ./city
import ./exposure { Exposure }
import ./film
import ./lens { Lens }
import ./lights
import ./spotlight

// `time` is the world's time, and `seconds` is the time on the viewer's own clock.
pub data Scene {
  world: read World,
  layout: read Layout,
  highlighted: Path?,
  picked: Flight?,
  way_ahead: [Path],
  breeze: Breeze,
  lens: Lens,
  time: F64,
  seconds: F32,
}

pub fn draw(canvas: HTMLCanvasElement, scene: Scene, exposure: Exposure) {
  Scene { world, layout, highlighted, picked, way_ahead, breeze, lens, time, seconds } = scene
  var marks = chart.lights_of(layout, world.tower.live_approaches(), seconds)
  if highlighted is some(path) { marks += chart.highlight(path, lens) }
  film.develop(canvas, 0.35, (edit pass) => {
    pass.camera = lens.camera()
    pass.fill(pixel => city.color_at(pixel.position_2d(), lens))
    chart.draw_airfield(edit pass, layout.runways, lens)
    breeze.draw(edit pass, lens, seconds)
    exposure.draw(edit pass, time, lens)
    lights.draw(edit pass, marks, lens.pixel())
    if picked is some(flight) { spotlight.draw(edit pass, flight, way_ahead, time, lens) }
    aircraft.draw(edit pass, aircraft.all_at(time, world.tower), lens, seconds)
  })
}

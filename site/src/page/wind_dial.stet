// A compass whose knob sits where the wind blows from. It shows the runways too.
import shading { vec2 }
import ../air/path { heading_of }
import ../air/wind { bearing_of }
import ./airspace
import ./state

const key_degrees: F32 = 10

pub view WindDial() {
  var is_held = false
  live bearing = state.world.wind.degrees()
  live in_use = state.world.tower.approach.runway

  fn point(event: PointerEvent) {
    from_middle = vec2(F32(event.x - event.width / 2), F32(event.y - event.height / 2))
    if @is_held { state.swing_wind(bearing_of(heading_of(from_middle))) }
  }

  <svg
    id="dial"
    viewBox="-50 -50 100 100"
    role="slider"
    tabindex="0"
    aria-label="Wind"
    aria-valuemin="0"
    aria-valuemax="359"
    aria-valuenow={@bearing}
    on.pointerdown={
      @is_held = event.button == 0
      point(event)
    }
    on.pointermove={point(event)}
    on.pointerup={@is_held = false}
    on.pointercancel={@is_held = false}
    on.keydown={
      if event.key is "ArrowRight" | "ArrowUp" { state.swing_wind(F32(@bearing) + key_degrees) }
      if event.key is "ArrowLeft" | "ArrowDown" { state.swing_wind(F32(@bearing) - key_degrees) }
    }
  >
    <circle class="ring" r="41"/>
    <circle class="ticks" r="36" pathLength="36"/>
    for k, runway in airspace.layout.runways key k {
      angle = F64(bearing_of(heading_of(runway.to - runway.from)))
      <line
        class="runway"
        class.in-use={runway == @in_use}
        y1="-15"
        y2="15"
        transform="rotate({angle})"
      />
    }
    <g class="vane" transform="rotate({@bearing})">
      <path d="M0 -41V-20M-5 -26L0 -20L5 -26"/>
      <circle cy="-41" r="6"/>
    </g>
  </svg>
}

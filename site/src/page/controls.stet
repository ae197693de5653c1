// The wind, and how hard the tower has to work.
import ./state
import ./wind_dial { WindDial }

pub view Controls() {
  live wind = state.world.wind.degrees()
  live runway = state.world.tower.approach.name()
  live changing_over = state.world.tower.minutes_changing_over()
  live is_veering = state.world.wind.is_veering
  live demand = state.world.demand
  live is_reordering = state.world.tower.is_reordering

  <section class="glass controls" aria-label="Wind and traffic">
    <div class="weather">
      <WindDial/>
      <dl>
        <dt>"Wind from"</dt>
        <dd id="wind">"{@wind.zero_pad(3)}°"</dd>
        <dt>"Runway"</dt>
        <dd id="runway">{@runway}</dd>
      </dl>
    </div>
    <p id="changing-over">
      if @changing_over is some(minutes) { "Changing over: {minutes} min" }
    </p>
    <Switch label="Wind veers by itself" is_on={@is_veering} on.flip={state.set_veering(value)}/>
    <Switch label="Reorder arrivals" is_on={@is_reordering} on.flip={state.set_reordering(value)}/>
    <label class="traffic">
      <span id="demand">"{@demand} arrivals an hour"</span>
      <input
        type="range"
        aria-label="Traffic"
        min="0"
        max="80"
        value={@demand}
        on.input={state.set_demand(value)}
      />
    </label>
  </section>
}

view Switch(label: Str, is_on: Bool, on.flip: Bool) {
  <label class="switch">
    <input type="checkbox" role="switch" checked={is_on} on.change={on.flip(checked)}/>
    {label}
  </label>
}

// The title, and the evening's figures.
import widgets/menus
import ../rules/wake { Weight }
import ./state
import ./words

pub view Heading() {
  <header class="glass">
    <h1>"The String of Pearls"</h1>
    <ul class="legend">
      for weight in Weight.all {
        <li class="weight-{weight.name}"><span class="pearl"></span>{weight.label}</li>
      }
    </ul>
    <Figures/>

    // A small window hides the figures above, and has this button for them.
    <menus.Popover class="small show-figures" popup_label="Figures" popup_class="figures-panel">
      view label() { "Figures" }
      <Figures/>
    </menus.Popover>
  </header>
}

view Figures() {
  live clock = words.clock(state.world.now())
  live landings = state.world.tower.line.landings
  live holding = state.world.tower.flights.count((_, flight) => flight.leg.stage is :holding(_))
  live runway_time = words.runway_time(state.world.tower.savings.seconds)
  live diverted = state.world.diverted
  live mean_wait = state.world.tower.waits.mean().map(words.minutes_and_seconds) else "–"

  <dl class="figures">
    <div><dt>"Elapsed"</dt><dd id="clock">{@clock}</dd></div>
    <div><dt>"Landed"</dt><dd id="landed">{@landings.with_commas()}</dd></div>
    <div><dt>"Holding"</dt><dd id="holding">"{@holding}"</dd></div>
    <div><dt>"Mean wait"</dt><dd id="mean-wait">{@mean_wait}</dd></div>
    <div class="both">
      <dt>{@runway_time.label}</dt>
      <dd id="saved">"{@runway_time.minutes} min"</dd>
    </div>
    <div><dt>"Diverted"</dt><dd id="diverted">{@diverted.with_commas()}</dd></div>
  </dl>
}

// The next landings, threaded on a line of time that slides down to the runway.
import ./state
import ./strips { Strip, strips }

const pixels_a_second = 0.45

pub view Board() {
  live now = state.world.now()
  live upcoming = strips(state.world.tower, 24)

  <section class="glass board" aria-label="Next to land">
    <h2>"Next to land" <small>"± places moved"</small></h2>
    <ol>
      for strip in @upcoming {
        <li
          class="weight-{strip.weight.name}"
          style.bottom="{F64(strip.lands_at - @now) * pixels_a_second}px"
        >
          <Pearl strip={strip}/>
        </li>
      }
    </ol>
    if @upcoming.is_empty() {
      <p>"The sky is empty. Draw a route, or turn up the traffic."</p>
    }
  </section>
}

view Pearl(strip: Strip) {
  if strip.gap is some(gap) {
    <span class="gap" style.height="{F64(gap) * pixels_a_second}px">"{gap} s"</span>
  }
  <span class="pearl" role="img" aria-label={strip.weight.label}></span>
  <span class="callsign">{strip.callsign}</span>
  <span class="moved">{strip.move_text()}</span>
  <span class="doing">{strip.doing}</span>
}

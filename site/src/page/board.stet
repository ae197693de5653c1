// The next landings, threaded on a line of time that slides down to the runway.
import ./picking
import ./state
import ./strips { Strip, strips }

const pixels_a_second = 0.45

pub view Board() {
  live now = state.world.now()
  live picked = picking.picked?.ticket
  live called = state.world.tower.call?.ticket
  live upcoming = strips(state.world.tower, 24, marked: [@picked, @called])

  <section class="glass board" aria-label="Next to land">
    <h2>"Next to land" <small>"± places moved"</small></h2>
    <ol>
      for strip in @upcoming {
        <li
          class="weight-{strip.weight.name}"
          class.marked={strip.ticket == @picked or strip.ticket == @called}
          style.--height="{F64(strip.lands_at - @now) * pixels_a_second}px"
        >
          <Pearl
            strip={strip}
            is_picked={strip.ticket == @picked}
            is_called={strip.ticket == @called}
          />
        </li>
      }
    </ol>
    if @upcoming.is_empty() {
      <p>"The sky is empty. Draw a route, or turn up the traffic."</p>
    }
  </section>
}

// Tab skips the rows, since most are out of sight and the keyboard has ] and [.
view Pearl(strip: Strip, is_picked: Bool, is_called: Bool) {
  if strip.gap is some(gap) {
    <span class="gap" style.height="{F64(gap) * pixels_a_second}px">"{gap} s"</span>
  }
  <button
    class="plain"
    tabindex="-1"
    aria-pressed={is_picked}
    on.click={picking.pick(strip.ticket)}
  >
    if is_called { <span class="called">"called"</span> }
    <span class="pearl" role="img" aria-label={strip.weight.label}></span>
    <span class="callsign">{strip.callsign}</span>
    <span class="moved">{strip.move_text()}</span>
    <span class="doing">{strip.doing}</span>
  </button>
}

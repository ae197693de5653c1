// The card of the aircraft that's picked.
import icons
import ./details { Details, Queue }
import ./picking
import ./toolbar { IconButton }
import ./words

pub view Card(shown: Details) {
  <section id="card" class="glass weight-{shown.weight.name}" aria-label="The picked aircraft">
    <header>
      <span class="pearl"></span>
      <h2 aria-live="polite">{shown.callsign}</h2>
      <IconButton label="Close" icon={icons.x} on.click={picking.let_go()}/>
    </header>
    <dl>
      <div><dt>"Size"</dt><dd>{shown.weight.name}</dd></div>
      <div><dt>"Stage"</dt><dd>{shown.doing}</dd></div>
      <div><dt>"Moved"</dt><dd>{words.signed(shown.moved_up)}</dd></div>
      <div><dt>"Runway"</dt><dd>{shown.runway}</dd></div>
      <div><dt>"Lands"</dt><dd>{words.clock(shown.lands_at)}</dd></div>
      <div><dt>"Wait"</dt><dd>{words.minutes_and_seconds(shown.wait)}</dd></div>
      <div class="both"><dt>"Laps to begin"</dt><dd>"{shown.laps}"</dd></div>
    </dl>
    if shown.queue is some(queue) { <QueueLine queue={queue}/> }
  </section>
}

view QueueLine(queue: Queue) {
  <p id="queue">
    if queue.ahead == 0 {
      "Leads its queue"
    } else {
      "{queue.ahead} ahead in a queue led by "
      <button class="link" on.click={picking.pick(queue.leader)}>{queue.leader_callsign}</button>
    }
  </p>
}

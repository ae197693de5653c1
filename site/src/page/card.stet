// The card of the aircraft that's picked.
import icons
import ../air/tower { LapRefusal }
import ./details { Calling, Details, Queue }
import ./picking
import ./state
import ./toolbar { IconButton }
import ./words

pub view Card(shown: Details) {
  <section id="card" class="glass weight-{shown.weight.name}" aria-label="The picked aircraft">
    <header>
      <span class="pearl"></span>
      <h2 aria-live="polite">{shown.callsign}</h2>
      <CallButton ticket={shown.ticket} calling={shown.calling}/>
      <IconButton label="Close" icon={icons.x} on.click={picking.let_go()}/>
    </header>
    <dl>
      <div><dt>"Size"</dt><dd>{shown.weight.name}</dd></div>
      <div><dt>"Stage"</dt><dd>{shown.doing}</dd></div>
      <div><dt>"Moved"</dt><dd>{words.signed(shown.moved_up)}</dd></div>
      <div><dt>"Runway"</dt><dd>{shown.runway}</dd></div>
      <div><dt>"Lands"</dt><dd>{words.clock(shown.lands_at)}</dd></div>
      <div><dt>"Wait"</dt><dd>{words.minutes_and_seconds(shown.wait)}</dd></div>
      <div class="both"><dt>"Laps to begin"</dt><dd>"{shown.laps}"</dd></div>
    </dl>
    <button
      id="give-lap"
      class="small"
      aria-describedby="lap-note"
      disabled={shown.lap_refusal is not none}
      on.click={state.give_lap(shown.ticket)}
    >
      "One more lap"
    </button>
    if shown.queue is some(queue) { <QueueLine queue={queue}/> }
    <p id="call-note" role="status">{note_on(shown.calling)}</p>
    <p id="lap-note" role="status">{lap_note(shown.lap_refusal)}</p>
  </section>
}

view QueueLine(queue: Queue) {
  <p id="queue">
    if queue.ahead == 0 {
      "Leads its queue"
    } else {
      "{queue.ahead} ahead in a queue led by "
      <button class="link" on.click={picking.pick(queue.leader)}>{queue.leader_callsign}</button>
    }
  </p>
}

view CallButton(ticket: Int, calling: Calling) {
  live is_called = calling is :called(_)

  <button
    class="small"
    aria-describedby="call-note"
    disabled={calling is :is_cleared | :is_not_reordering}
    on.click={if @is_called { state.withdraw_call() } else { state.call_in(ticket) }}
  >
    if @is_called { "Withdraw" } else { "Call in" }
  </button>
}

fn note_on(calling: Calling) -> Text {
  match calling {
    :called(sooner) => "The call made it land {words.minutes_and_seconds(sooner)} sooner."
    :may_be_called => "A call lands it as soon as the rules allow."
    :is_cleared => "It's cleared, so it can't be called."
    :is_not_reordering => "Reordering is off, so nobody can be called."
  }
}

fn lap_note(refusal: LapRefusal?) -> Str {
  match refusal {
    none => "One more lap keeps it up a little longer."
    some(:has_had_one) => "It was given one more lap. One is the limit."
    some(:is_cleared) => "It's cleared, so it can't be given a lap."
    some(:is_called) => "It's called in, so it can't be given a lap."
    some(:delays_call) => "A lap would delay the called aircraft."
  }
}

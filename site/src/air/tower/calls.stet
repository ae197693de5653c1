// Calling an aircraft in, so that it lands as soon as it can.
part of tower

// `sooner` is how many seconds the call took off the aircraft's landing time, when it was made.
pub data Call { ticket: Int, sooner: Int }

// Lands an aircraft as soon as any order can, and withdraws any other call. This returns false, and
// changes nothing, if it can't be called.
pub fn Tower.call_in(edit self, ticket: Int) -> Bool {
  claim result == (old @is_reordering and is_open(old @line, ticket))
  claim disturbs_nobody(old self, self) and identical(@approach, old @approach)
  claim keeps_laps_given(old self, self, but: none)
  claim if not result { identical(self, old self) }
  claim if result {
    @call is some(call)
      and call.ticket == ticket
      and call.sooner >= 0
      and lands_sooner_by(old @line, @line, ticket, call.sooner)
  }

  if not @is_reordering or not @line.is_open(ticket) { return false }
  before = @line.lands_at(ticket)

  // The new plan has to know who is called, but how much sooner that lands it is only known after.
  @call = Call { ticket, sooner: 0 }
  @reconsider()
  @call = Call { ticket, sooner: before - @line.lands_at(ticket) }
  true
}

pub fn Tower.withdraw_call(edit self) {
  claim disturbs_nobody(old self, self) and identical(@approach, old @approach)
  claim @call is none and (old @call is not none or identical(self, old self))
  claim keeps_laps_given(old self, self, but: none)

  if @call.take() is not none { @reconsider() }
}

fn Tower.called_landing(self) -> Int? { @line.lands_at(try @call?.ticket) }

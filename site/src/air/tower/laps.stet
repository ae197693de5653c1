// Giving an aircraft one more lap.
part of tower

// Why an aircraft can't be given one more lap. `delays_call` is for one that would hold up the
// called aircraft.
pub type LapRefusal = has_had_one | is_cleared | is_called | delays_call

// Has an aircraft begin at least one lap more than it was going to. This returns false, and changes
// nothing, if it can't be given one.
pub fn Tower.give_lap(edit self, ticket: Int) -> Bool {
  spec may_have_one = is_open(old @line, ticket) and not (old @flights)[ticket].was_given_lap
  claim if old @call is none { result == may_have_one } else { may_have_one or not result }
  claim if (old self).lap_refusal(ticket) returns refusal { result == (refusal is none) }
  claim disturbs_nobody(old self, self) and identical(@approach, old @approach)
  claim honors_call(old self, self) and keeps_laps_given(old self, self, but: ticket)
  claim if result { owes_one_more(old self, self, ticket) } else { identical(self, old self) }

  if @lap_refusal(ticket) is not none { return false }
  self = @with_lap(ticket)
  true
}

// A called aircraft never lands later, so a lap is refused if even the best order would delay one.
// Finding that out takes a trial plan, which the card then makes in each frame. Outside the browser
// that took about 0.1 ms with 15 aircraft to order, 1 ms with 80 and 14 ms with 400.
pub fn Tower.lap_refusal(self, ticket: Int) -> LapRefusal? {
  if @flights.get(ticket)?.was_given_lap == true { return :has_had_one }
  if not @line.is_open(ticket) { return :is_cleared }
  called = try @call?.ticket
  if called == ticket { return :is_called }
  if @with_lap(ticket).line.lands_at(called) > @line.lands_at(called) { return :delays_call }
  none
}

// The tower as it would be if this aircraft were given a lap.
fn Tower.with_lap(self, ticket: Int) -> Tower {
  proved require is_open(@line, ticket)
  claim disturbs_nobody(self, result) and identical(result.approach, @approach)
  claim result.call == @call and keeps_laps_given(self, result, but: ticket)
  claim owes_one_more(self, result, ticket) and holds_nobody_back(self, result)
  claim result.line.next_ticket() == @line.next_ticket()

  var next = copy self
  next.flights[ticket].give_lap(@line.lands_at(ticket))
  reschedule(edit next.line, next.flights, @opens_at(@approach), @is_reordering, @call?.ticket)
  next
}

// Finds the landing order that frees the runway soonest. It only proposes an order, and the line
// decides whether to take it. If an aircraft has been called in, landing that one soonest comes
// first.
//
// The search fills one place at a time. Two drafts that have placed the same aircraft, and end with
// the same weight, have the same future, so only the better one is kept. Nobody can move far, so
// that leaves at most 60 drafts at each place, however long the line is.
import ./line { Arrival, Line, Slot, most_places_moved, slot_behind }
import ./wake { Weight }

// `waiting` is in first-come order. `places_moved` adds up how far everyone in `order` has moved.
// `called_lands_at` is none until the called aircraft has been placed.
type Draft {
  order: List<Arrival> = [],
  waiting: List<Arrival>,
  last: Slot?,
  places_moved: Int = 0,
  called_lands_at: Int? = none,
}

spec fn Draft.has(self, arrival: Arrival) -> Bool { @order.has(arrival) or @waiting.has(arrival) }

spec fn comes_from(next: Draft, draft: Draft) -> Bool {
  every arrival: Arrival { not next.has(arrival) or draft.has(arrival) }
}

// `arrivals` are the line's open aircraft, with the times at which they're now ready. `called` is a
// ticket.
pub fn best_order(line: Line, arrivals: [Arrival], called: Int? = none) -> List<Arrival> {
  // The line lets a plan say when each aircraft is ready, so the search mustn't change that.
  claim every arrival in result { arrivals.has(arrival) }

  var drafts: List<Draft> = [
    Draft { waiting: first_come_order(arrivals), last: line.leader_of(line.cleared) },
  ]
  for k in 0..arrivals.size {
    invariant every draft in drafts {
      every arrival: Arrival { not draft.has(arrival) or arrivals.has(arrival) }
    }

    drafts = fill_place(drafts, line.landings + line.cleared + k, line.now, called)
  }

  best = drafts.min_by(draft => draft.cost()) else panic("first-come order is always a draft")
  best.order
}

pub fn first_come_order(arrivals: [Arrival]) -> List<Arrival> {
  arrivals.sorted_by(arrival => arrival.ticket)
}

fn fill_place(drafts: [Draft], place: Int, now: Int, called: Int?) -> List<Draft> {
  claim every next in result {
    any draft in drafts { comes_from(next, draft) }
  }

  var best = Map<(List<Int>, Weight), Draft>()
  for draft in drafts {
    invariant every _, kept in best {
      any earlier in drafts { comes_from(kept, earlier) }
    }

    for choice in 0..draft.choices(place) {
      next = draft.placing(choice, place, now, called)
      future = (next.first_tickets(), draft.waiting[choice].weight)
      if best.get(future) is some(rival) and rival.cost() <= next.cost() { continue }
      best[future] = next
    }
  }

  best.values()
}

// How many of the first who are waiting may take this place. One who can't slip any further must.
fn Draft.choices(self, place: Int) -> Int {
  if @waiting[0].ticket + most_places_moved == place { return 1 }
  min(@waiting.size, most_places_moved + 1)
}

fn Draft.placing(self, choice: Size, place: Int, now: Int, called: Int?) -> Draft {
  claim comes_from(result, self)

  arrival = @waiting[choice]
  slot = slot_behind(@last, arrival, now)
  Draft {
    order: @order + [arrival],
    waiting: @waiting[..choice] + @waiting[choice + 1..],
    last: slot,
    places_moved: @places_moved + (arrival.ticket - place).abs(),
    called_lands_at: if arrival.ticket == called { slot.lands_at } else { @called_lands_at },
  }
}

// Nobody who came after these can have been placed yet, so they say who is still waiting.
fn Draft.first_tickets(self) -> List<Int> {
  @waiting[..min(@waiting.size, most_places_moved)].map(arrival => arrival.ticket)
}

// Rivals have both placed the called aircraft, or else neither has, and then the one that ends
// sooner is the better for it too. Of two that end at the same time, the one that moves fewer is
// the fairer.
fn Draft.cost(self) -> (Int, Int, Int) {
  (@called_lands_at else 0, @last?.lands_at else 0, @places_moved)
}

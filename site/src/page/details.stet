// What the card says about one aircraft.
import ../air/flight { Flight }
import ../air/tower { LapRefusal, Tower }
import ../rules/wake { Weight }
import ./strips

// `ahead` counts the leader, so it's 0 for the leader itself.
pub data Queue { ahead: Int, leader: Int, leader_callsign: Text }

// Whether it has been called in, may be, or else why it can't be.
pub type Calling = called(sooner: Int) | may_be_called | is_cleared | is_not_reordering

// `laps` are those that it has yet to begin. One that has landed is in no queue. `lap_refusal`
// is none if it can be given one more.
pub data Details {
  ticket: Int,
  callsign: Text,
  weight: Weight,
  doing: Text,
  moved_up: Int,
  runway: Text,
  lands_at: Int,
  laps: Int,
  wait: Int,
  queue: Queue?,
  calling: Calling,
  lap_refusal: LapRefusal?,
}

pub fn details_of(flight: Flight, tower: Tower) -> Details {
  place = tower.place_of(flight.ticket)
  (position, lands_at) = match place {
    some(ahead) => (tower.line.landings + ahead, tower.line.slots[ahead].lands_at)
    none => (landings_before(flight, tower), flight.leg.starts_at)
  }

  Details {
    ticket: flight.ticket,
    callsign: strips.callsign(flight.ticket, flight.weight),
    weight: flight.weight,
    doing: strips.doing(flight.leg.stage),
    moved_up: flight.ticket - position,
    runway: flight.approach.name(),
    lands_at,
    laps: flight.laps_before(lands_at),
    wait: flight.wait_until(lands_at),
    queue: place.map(ahead => queue_at(ahead, tower)),
    calling: calling_of(flight.ticket, tower),
    lap_refusal: tower.lap_refusal(flight.ticket),
  }
}

fn calling_of(ticket: Int, tower: Tower) -> Calling {
  if tower.call is some(call) and call.ticket == ticket { return :called(call.sooner) }
  if not tower.line.is_open(ticket) { return :is_cleared }
  if tower.is_reordering { :may_be_called } else { :is_not_reordering }
}

// Every roll takes as long, so whoever has landed since this one is still on the map too.
fn landings_before(rolling: Flight, tower: Tower) -> Int {
  tower.line.landings - tower.flights.count((_, flight) => {
    flight.leg.stage == :landed and flight.leg.starts_at >= rolling.leg.starts_at
  })
}

fn queue_at(place: Size, tower: Tower) -> Queue {
  head = tower.line.head_of_queue(place)
  leader = tower.line.slots[head].arrival
  Queue {
    ahead: place - head,
    leader: leader.ticket,
    leader_callsign: strips.callsign(leader.ticket, leader.weight),
  }
}

// What the card says about one aircraft.
import ../air/flight { Flight }
import ../air/tower { Tower }
import ../rules/wake { Weight }
import ./strips

// `ahead` counts the leader, so it's 0 for the leader itself.
pub data Queue { ahead: Int, leader: Int, leader_callsign: Text }

// `laps` are those that it has yet to begin. One that has landed is in no queue.
pub data Details {
  ticket: Int,
  callsign: Text,
  weight: Weight,
  doing: Text,
  moved_up: Int,
  runway: Text,
  lands_at: Int,
  laps: Int,
  wait: Int,
  queue: Queue?,
}

pub fn details_of(flight: Flight, tower: Tower) -> Details {
  place = tower.place_of(flight.ticket)
  (position, lands_at) = match place {
    some(ahead) => (tower.line.landings + ahead, tower.line.slots[ahead].lands_at)
    none => (landings_before(flight, tower), flight.leg.starts_at)
  }

  Details {
    ticket: flight.ticket,
    callsign: strips.callsign(flight.ticket, flight.weight),
    weight: flight.weight,
    doing: strips.doing(flight.leg.stage),
    moved_up: flight.ticket - position,
    runway: flight.approach.name(),
    lands_at,
    laps: flight.laps_before(lands_at),
    wait: flight.wait_until(lands_at),
    queue: place.map(ahead => queue_at(ahead, tower)),
  }
}

// Every roll takes as long, so whoever has landed since this one is still on the map too.
fn landings_before(rolling: Flight, tower: Tower) -> Int {
  tower.line.landings - tower.flights.count((_, flight) => {
    flight.leg.stage == :landed and flight.leg.starts_at >= rolling.leg.starts_at
  })
}

fn queue_at(place: Size, tower: Tower) -> Queue {
  head = tower.line.head_of_queue(place)
  leader = tower.line.slots[head].arrival
  Queue {
    ahead: place - head,
    leader: leader.ticket,
    leader_callsign: strips.callsign(leader.ticket, leader.weight),
  }
}

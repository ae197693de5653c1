// The rules of landing, as a spotter would put them: they speak of aircraft that have been seen to
// touch down, and not of the line. Only proofs keep this log, so it costs nothing.
import ../rules/wake { Weight, gap }
import ./flight { Flight }

pub spec data Touchdown { ticket: Int, weight: Weight, second: Int }

// This is for an aircraft that's rolling out.
pub spec fn touchdown_of(flight: Flight) -> Touchdown {
  Touchdown { ticket: flight.ticket, weight: flight.weight, second: flight.leg.starts_at }
}

// Each aircraft keeps its gap from every one that landed before it.
pub spec fn keeps_gaps(log: [Touchdown]) -> Bool {
  every later, follower in log {
    every earlier in 0..later {
      follower.second - log[earlier].second >= gap(log[earlier].weight, follower.weight)
    }
  }
}

// A ticket counts the aircraft that came in before it.
pub spec fn keeps_places(log: [Touchdown]) -> Bool {
  every place, touchdown in log { (touchdown.ticket - place).abs() <= 3 }
}

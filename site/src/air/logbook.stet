// The rules of landing, as a spotter would put them: they speak of aircraft that have been seen to
// touch down, and not of the line. Only proofs keep this log, so it costs nothing.
import ../rules/wake { Weight, gap }
import ./flight { Flight }
import ./runway { Approach }

pub spec data Touchdown { ticket: Int, weight: Weight, second: Int, approach: Approach }

// This is for an aircraft that's rolling out.
pub spec fn touchdown_of(flight: Flight) -> Touchdown {
  Touchdown {
    ticket: flight.ticket,
    weight: flight.weight,
    second: flight.leg.starts_at,
    approach: flight.approach,
  }
}

// Each aircraft keeps its gap from every one that landed before it.
pub spec fn keeps_gaps(log: [Touchdown]) -> Bool {
  every later, follower in log {
    every earlier in 0..later {
      follower.second - log[earlier].second >= gap(log[earlier].weight, follower.weight)
    }
  }
}

// A ticket counts the aircraft that came in before it.
pub spec fn keeps_places(log: [Touchdown]) -> Bool {
  every place, touchdown in log { (touchdown.ticket - place).abs() <= 3 }
}

// Each aircraft keeps the pause after every one that landed before it on another runway.
pub spec fn keeps_pauses(log: [Touchdown]) -> Bool {
  every later, follower in log {
    every earlier in 0..later { keeps_pause(log[earlier], follower) }
  }
}

pub spec fn keeps_pause(leader: Touchdown, follower: Touchdown) -> Bool {
  is_same_runway(leader.approach, follower.approach)
    or follower.second - leader.second >= pause_between(leader.approach, follower.approach)
}

// This is for two different runways.
pub spec fn pause_between(a: Approach, b: Approach) -> Int {
  opaque

  claim 200 <= result <= 520

  if a.is_close_to(b) { 520 } else { 200 }
}

// A proof can't rule out a NaN, which isn't equal to itself.
pub spec fn is_same_runway(a: Approach, b: Approach) -> Bool {
  opaque

  claim if identical(a, b) { result }

  a == b or identical(a, b)
}

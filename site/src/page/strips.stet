// What the board says about each of the next arrivals.
import shading { random }
import ../air/flight { Stage }
import ../air/tower { Tower }
import ../rules/wake { Weight }
import ./words

// `moved_up` is how many places ahead of its first-come position it is. `gap` is the seconds from
// the landing before it, if there has been one.
pub data Strip {
  key ticket: Int,
  callsign: Text,
  weight: Weight,
  doing: Text,
  moved_up: Int,
  gap: Int?,
  lands_at: Int,
}

// The first `count` in the line, and any later ones whose tickets are in `marked`.
pub fn strips(tower: Tower, count: Size, marked: [Int?] = []) -> List<Strip> {
  line = tower.line
  var shown = List<Strip>()
  for place, slot in line.slots {
    (ticket, weight) = (slot.arrival.ticket, slot.arrival.weight)
    if place >= count and not marked.has(ticket) { continue }
    shown.push(Strip {
      ticket,
      callsign: callsign(ticket, weight),
      weight,
      doing: doing(tower.flights[ticket].leg.stage),
      moved_up: ticket - (line.landings + place),
      gap: line.leader_of(place).map(leader => slot.lands_at - leader.lands_at),
      lands_at: slot.lands_at,
    })
  }

  shown
}

pub fn doing(stage: Stage) -> Text {
  match stage {
    :inbound(_) => "inbound"
    :holding(level) => "level {level + 1}"
    :fanning => "arc"
    :on_final => "final"
    :landed => "landed"
  }
}

// The airlines are named for birds of about the right size.
table airlines(weight: Weight) -> [Str; 3] {
  :light  => ["Wren", "Pipit", "Finch"]
  :medium => ["Tern", "Petrel", "Gull"]
  :heavy  => ["Condor", "Swan", "Crane"]
}

pub fn callsign(ticket: Int, weight: Weight) -> Text {
  "{airlines(weight)[(random(ticket) * 3).to_int_clamped(0, 2)]} {ticket % 999 + 1}"
}

pub fn Strip.move_text(self) -> Text {
  if @moved_up == 0 { "" } else { words.signed(@moved_up) }
}

// Adds up the runway time that reordering has saved: the gaps that the landings so far would have
// needed in first-come order, less the gaps that they did need.
import ./wake { Weight, gap }

// `waiting` has the weights, in first-come order, of those who would have yet to land.
pub type Savings {
  pub readonly seconds: Int = 0,
  waiting: List<Weight> = [],
  last_in_turn: Weight? = none,
  last_landed: Weight? = none,
}

pub fn Savings.new() -> Savings { Savings {} }

pub fn Savings.note_arrival(edit self, weight: Weight) { @waiting.push(weight) }

pub fn Savings.note_landing(edit self, landed: Weight) {
  in_turn = @waiting.remove(0)
  @seconds += gap_behind(@last_in_turn, in_turn) - gap_behind(@last_landed, landed)
  (@last_in_turn, @last_landed) = (in_turn, landed)
}

fn gap_behind(leader: Weight?, follower: Weight) -> Int { gap(leader else return 0, follower) }

test "letting two light aircraft go first saves 220 seconds" {
  var savings = Savings()
  for weight in [Weight.heavy, :light, :heavy, :light] { savings.note_arrival(weight) }
  for weight in [Weight.light, :light, :heavy, :heavy] { savings.note_landing(weight) }
  expect savings.seconds == (180 + 60 + 180) - (60 + 60 + 80)
}

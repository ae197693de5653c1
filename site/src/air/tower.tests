import ./flight { Stage }
import ./layout { Layout }
import ./runway { best_approach }

const westerly = Wind { bearing: 240 }

fn approach_for(bearing: F32) -> Approach {
  best_approach(Layout.first().runways, Wind { bearing })
}

// Sends aircraft down one route, 30 seconds apart.
fn tower_with(weights: [Weight], is_reordering: Bool = true) -> Tower {
  layout = Layout.first()
  var tower = Tower(approach_for(240))
  tower.set_reordering(is_reordering)
  for weight in weights {
    expect tower.admit(weight, layout.routes[1], layout.holds[1], westerly)
    for _ in 0..30 { tower.tick(westerly) }
  }

  tower
}

// Runs until the sky is empty, and returns each leg that this aircraft flies.
fn legs_of(edit tower: Tower, ticket: Int) -> List<Leg> {
  var legs = List<Leg>()
  while not tower.flights.is_empty() {
    if tower.flights.get(ticket) is some(flight)
        and legs.last()?.starts_at != flight.leg.starts_at {
      legs.push(flight.leg)
    }

    tower.tick(westerly)
  }

  legs
}

fn stages(legs: [Leg]) -> List<Stage> { legs.map(leg => leg.stage) }

test "an aircraft that has the sky to itself goes straight in" {
  var tower = tower_with([:medium])
  legs = legs_of(edit tower, 0)
  expect stages(legs) == [:inbound(7), :fanning, :on_final, :landed]
  expect legs[3].starts_at == tower.line.latest?.lands_at and tower.stacks.berths.is_empty()
}

test "a short wait is spent on a longer path" {
  var alone = tower_with([:light]), behind = tower_with([:heavy, :light], is_reordering: false)
  (direct, stretched) = (legs_of(edit alone, 0), legs_of(edit behind, 1))
  expect stages(stretched) == [:inbound(6), :fanning, :on_final, :landed]
  expect stretched[1].path.length() > direct[1].path.length() + 8
}

// A lap takes 320 seconds, and the last three have to wait 330, 360 and 510.
test "a long wait is spent on a lap, above those who are already holding" {
  var tower = tower_with([:heavy, :light, :heavy, :light, :heavy, :light], is_reordering: false)
  expect stages(legs_of(edit tower, 5)) == [:inbound(2), :holding(2), :fanning, :on_final, :landed]
}

test "a light aircraft is let past a heavy one, unless reordering is off" {
  var tower = tower_with([:heavy, :light])
  expect tower.place_of(1) == 0
  tower.set_reordering(false)
  expect tower.place_of(1) == 1
}

test "an aircraft is turned away from a full loop" {
  layout = Layout.first()
  var tower = tower_with([Weight.medium; 8])
  expect not tower.admit(:medium, layout.routes[1], layout.holds[1], westerly)
  expect tower.flights.size == 8 and tower.line.slots.size == 8
}

// The first aircraft has left its loop for runway 24, and the second is still free to change.
fn tower_at_changeover() -> Tower {
  var tower = tower_with([:medium, :medium])
  while tower.line.cleared == 0 { tower.tick(westerly) }
  tower
}

fn first_gap(tower: Tower) -> Int { tower.line.slots[1].lands_at - tower.line.slots[0].lands_at }

test "when the runway changes, those who have left their loop land on the old one" {
  var tower = tower_at_changeover()

  // This runway's gate is nearer the loop, so only the changeover holds the second one back.
  tower.use_approach(approach_for(300))
  expect tower.flights[0].approach.name() == "24" and tower.flights[1].approach.name() == "30"
  expect first_gap(tower) == 200
}

test "there's one pause for several changes, and none if the runway is the same after all" {
  var tower = tower_at_changeover()
  for bearing in [F32(60), 300] { tower.use_approach(approach_for(bearing)) }
  expect first_gap(tower) == 200
  tower.use_approach(approach_for(240))
  expect first_gap(tower) == 60
}

test "the pause outlasts a new arrival, and a change to the reordering" {
  layout = Layout.first()
  var tower = tower_at_changeover()
  tower.use_approach(approach_for(300))
  expect tower.admit(:light, layout.routes[0], layout.holds[0], westerly)
  tower.set_reordering(false)
  expect first_gap(tower) == 200
}

test "an aircraft that has landed is never the nearest" {
  var tower = tower_with([:medium])
  while tower.line.landings == 0 { tower.tick(westerly) }
  (threshold, now) = (tower.approach.threshold.at, F64(tower.line.now))
  expect tower.flights.has(0) and tower.nearest_to(threshold, 1, now) is none
}

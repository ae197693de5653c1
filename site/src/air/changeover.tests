// How long the string pauses when it moves from one runway to another.
import shading { Vec2 }
import ./layout { Layout }
import ./parts
import ./runway { Approach }
import ./world { World }

const hour = 3600

fn runway_24() -> Approach { World.first().tower.approach }

// The opening airspace, with runway 24 pulled this many miles along its own line and across it.
fn with_24_pulled(ahead: F32, aside: F32) -> Layout {
  forward = runway_24().threshold.forward()
  pull = forward * ahead + forward.perpendicular() * aside
  parts.dragged(Layout.first(), :runway(2), Vec2.zero(), pull) else panic("it didn't fit")
}

test "when runway 24 is pulled eight miles ahead, its two finals are never flown at once" {
  (first, pulled) = (Layout.first(), with_24_pulled(8, 0))
  var world = World.first()
  world.wind.is_veering = false
  for second in 0..2 * hour {
    world.tick(if second < hour { first } else { pulled })
    on_final = world.tower.flights.values().filter(flight => flight.leg.stage == :on_final)
    expect on_final.all(flight => flight.approach == on_final[0].approach)
  }

  expect world.tower.live_approaches() == [pulled.runways[2].approaches()[0]]
}

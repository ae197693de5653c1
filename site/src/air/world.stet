// Everything that happens in the sky. Aircraft keep coming, the wind veers, and the tower copes.
import math { tau }
import random
import ../rules/wake { Weight }
import ./layout { Layout }
import ./runway { Approach, Runway, best_approach }
import ./tower { Tower }
import ./wind { Wind, bearing_of }

// Traffic comes in waves, which are this many seconds apart and this much above the mean.
const wave_seconds = 5400.0
const wave_height = 0.3

// `demand` is in arrivals an hour. The next one comes when `until_arrival` has run down to 0.
// `runways` are those that there were when one was last chosen.
pub type World {
  pub tower: Tower,
  pub wind: Wind,
  pub demand: Int = 47,
  pub readonly diverted: Int = 0,
  until_arrival: F64 = 0.0,
  runways: List<Runway>,
  rng: random.Rng,
}

pub fn World.new(layout: Layout, wind: Wind, seed: Int) -> World {
  tower = Tower(best_approach(layout.runways, wind))
  World { tower, wind, runways: layout.runways, rng: random.new(seed) }
}

// The world that the page opens with, before any time has passed.
pub fn World.first() -> World { World(Layout.first(), Wind { bearing: 240 }, 1) }

pub fn World.now(self) -> Int { @tower.line.now }

// Moves on by one second.
pub fn World.tick(edit self, layout: Layout) {
  @wind.tick()
  @choose_runway(layout)
  @tower.tick(@wind)
  wave = 1 + (F64(@now()) / wave_seconds * tau).sin() * wave_height
  @until_arrival -= F64(@demand) * wave / 3600
  if @until_arrival <= 0 {
    @until_arrival += 0.4 + @rng.float() * 1.2
    @send_arrival(layout)
  }
}

pub fn World.choose_runway(edit self, layout: Layout) {
  in_use = @tower.approach.moved(@runways, layout.runways) else @tower.approach
  @tower.use_approach(best_approach(layout.runways, @wind, in_use))
  @runways = layout.runways
}

// Turns the wind to blow straight down a runway, and starts to use it.
pub fn World.favor(edit self, approach: Approach) {
  @wind.bearing = bearing_of(approach.threshold.heading)
  @tower.use_approach(approach)
}

// An aircraft tries the routes in a random order, and goes elsewhere if all their loops are full.
fn World.send_arrival(edit self, layout: Layout) {
  weight = random_weight(edit @rng)
  for route in @rng.sample(layout.routes, layout.routes.size) {
    holds = layout.holds_fed_by(route)
    hold = holds.min_by(hold => @tower.stacks.levels_taken(hold.footprint())) else break
    if @tower.admit(weight, route, hold, @wind) { return }
  }

  @diverted += 1
}

fn random_weight(edit rng: random.Rng) -> Weight {
  match rng.below(100) {
    0..=21 => :light
    22..=69 => :medium
    else => :heavy
  }
}

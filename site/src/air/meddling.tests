// Whatever someone draws, drags or erases while aircraft are in the air, the rules hold.
import shading { Vec2, vec2 }
import ./layout { Layout }
import ./parts
import ./sketch
import ./watch { Notebook }
import ./world { World }

type Spot = (i8, i8)

type Meddling =
  | draw_route(Spot, Spot, Spot)
  | draw_hold(Spot, Spot)
  | draw_runway(Spot, Spot)
  | drag(Spot, Spot)
  | erase(Spot)
  | swing_wind(u8)
  | reorder(Bool)

fn on_map(spot: Spot) -> Vec2 { vec2(F32(spot.0), F32(spot.1)) / 2 }

fn meddle(edit world: World, edit layout: Layout, meddling: Meddling) {
  match meddling {
    :draw_route(a, b, c) => sketch.add_route(edit layout, [a, b, c].map(on_map))
    :draw_hold(a, b) => sketch.add_hold(edit layout, [a, b].map(on_map))
    :draw_runway(a, b) => sketch.add_runway(edit layout, [a, b].map(on_map))
    :drag(from, to) => {
      part = parts.part_near(layout, on_map(from), 99) else return
      layout = parts.dragged(layout, part, on_map(from), on_map(to)) else return
    }
    :erase(at) => parts.erase(edit layout, parts.part_near(layout, on_map(at), 99) else return)
    :swing_wind(turn) => world.wind.bearing = F32(turn) / 256 * 360
    :reorder(is_on) => world.tower.set_reordering(is_on)
  }
}

test "meddling breaks no rule, and strands nobody" (steps: [(Meddling, u8); 12]) {
  set_time_limit(3m)
  var world = World.first(), layout = Layout.first(), notebook = Notebook {}
  world.demand = 70
  notebook.watch(edit world, layout, 900)
  for (meddling, seconds) in steps {
    // An edit that's refused changes nothing, and the evening goes on.
    meddle(edit world, edit layout, meddling) catch sketch.Refusal(_) {}
    notebook.watch(edit world, layout, seconds)
  }

  world.demand = 0
  notebook.watch(edit world, layout, 4 * 3600)
  expect notebook.touchdowns.size == notebook.came.size
}

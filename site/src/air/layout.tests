import shading { vec2 }

fn ids_fed_from(layout: Layout, x: F32) -> List<Int> {
  layout.holds_fed_by(Path([vec2(x, 50), vec2(x, 0)])).map(hold => hold.id)
}

test "each route of the first airspace feeds its own loop" {
  layout = Layout.first()
  for k, route in layout.routes { expect layout.holds_fed_by(route) == [layout.holds[k]] }
}

test "a route feeds every loop in reach, or else the nearest, if there is one" {
  var layout = Layout.first()
  layout.holds =
    List.filled_by(2, id => Hold { id, fix: vec2(F32(id) * 30, 0), outward: 0, length: 10 })
  expect ids_fed_from(layout, 21) == [1, 0]
  expect ids_fed_from(layout, 10) == [0]
  expect ids_fed_from(layout, 90) == [1]
  layout.holds = []
  expect ids_fed_from(layout, 21) == []
}

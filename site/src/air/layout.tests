import shading { vec2 }

// Each loop is given by its position in the layout.
fn fed_from(layout: Layout, x: F32) -> List<Size> {
  layout.holds_fed_by(Path([vec2(x, 50), vec2(x, 0)])).filter_map(hold => layout.holds.find(hold))
}

test "each route of the first airspace feeds its own loop" {
  layout = Layout.first()
  for k, route in layout.routes { expect layout.holds_fed_by(route) == [layout.holds[k]] }
}

test "a route feeds every loop in reach, or else the nearest, if there is one" {
  var layout = Layout.first()
  layout.holds = List.filled_by(2, k => Hold { fix: vec2(F32(k) * 30, 0), outward: 0, length: 10 })
  expect fed_from(layout, 21) == [1, 0]
  expect fed_from(layout, 10) == [0]
  expect fed_from(layout, 90) == [1]
  layout.holds = []
  expect fed_from(layout, 21) == []
}

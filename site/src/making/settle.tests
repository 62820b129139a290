import ../rules/chart { Spot }

// A canal that's four cells wide, from a dead end at column 70 out to the sea in the east.
const canal = Chart {
  is_wet: List.filled_by(cell_count, cell => cell % columns >= 70 and 30 <= cell / columns < 34),
}

test "a creek's water runs down a canal to the sea" {
  var supply = List.filled(cell_count, 0.0)
  supply[31 * columns + 70] = 20.0
  speed = settle(canal, supply, _ => vec2(0.0, 0.0)).at(Spot { x: 85_000, y: 32_500 })
  expect (speed - vec2(5.0, 0.0)).length() < 0.01
}

test "a wind can't blow water into a dead end" {
  flow = settle(canal, List.filled(cell_count, 0.0), _ => vec2(-9.0, 4.0))
  expect flow.at(Spot { x: 80_000, y: 32_500 }).length() < 0.01
}

test "no water flows into an island, or piles up beside it" {
  coast = Chart {
    is_wet: List.filled_by(cell_count, cell => (chart.middle_of(cell) - 30.0).length() > 6.0),
  }

  flow = settle(coast, List.filled(cell_count, 0.0), _ => vec2(10.0, 3.0))
  for cell in 0..cell_count {
    if chart.is_on_edge(cell) { continue }
    expect outflow(flow, cell).abs() < 0.01
    sides = [flow.east[cell], flow.east[cell - 1], flow.south[cell], flow.south[cell - columns]]
    expect coast.is_wet[cell] or sides.all(speed => speed == 0.0)
  }
}

import ../rules/chart { Spot }

test "every cove has water at its head, and land behind that" {
  var rng = random.new(each(0..12))
  layout = Layout.random(edit rng)
  coast = layout.terrain().chart()
  expect layout.inlets.size == 8
  for inlet in layout.inlets {
    behind = inlet.pool.middle + inlet.heading() * (inlet.pool.radius + 1.5)
    expect coast.is_water(Spot.near(inlet.pool.middle)) and not coast.is_water(Spot.near(behind))
  }
}

test "the intake is in water, the islands aren't, and the sea reaches the chart's edge" {
  var rng = random.new(each(0..12))
  layout = Layout.random(edit rng)
  coast = layout.terrain().chart()
  expect coast.is_water(Spot.near(layout.intake))
  expect layout.islands.size >= 2
  for island in layout.islands { expect not coast.is_water(Spot.near(island.middle())) }
  edge = List.filled_by(chart.cell_count, cell => cell).filter(cell => chart.is_on_edge(cell))
  expect edge.count(cell => coast.is_wet[cell]) > 10
}

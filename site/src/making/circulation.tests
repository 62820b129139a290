import ../rules/chart { Spot }

test "a bay has channels that reverse with the tide" {
  var rng = random.new(each(0..3))
  sketch = Layout.random(edit rng)
  coast = sketch.terrain().chart()
  water = random_currents(edit rng, sketch, coast)
  spots = List.filled_by(cell_count, cell => Spot.near(chart.middle_of(cell)))
  expect spots.count(spot => water.at(spot, 18.0).dot(water.at(spot, 54.0)) < -50.0) > 200
}

test "the creeks bring in more than the pumps take, so the rest goes to sea" {
  var rng = random.new(each(0..3))
  sketch = Layout.random(edit rng)
  expect (
    steady_supply(sketch, sketch.terrain().chart()).sum() - (8.0 * creek_water - pumped_water)
  ).abs() < 0.001
}

fn with_land(land: [(Int, Int)]) -> Chart {
  Chart {
    is_wet: List.filled_by(cell_count, cell => not land.has((cell % columns, cell / columns))),
  }
}

const start = Spot { x: 5900, y: 5900 }

test "a move through open water goes the whole way" {
  expect with_land([]).slide(start, 300, -1000) == Spot { x: 6200, y: 4900 }
}

test "a move into the shore slides along it" {
  expect with_land([(6, 5)]).slide(start, 300, -200) == Spot { x: 5900, y: 5700 }
  expect with_land([(5, 6)]).slide(start, -200, 300) == Spot { x: 5700, y: 5900 }
}

test "nothing slips between two rocks that touch at a corner" {
  expect with_land([(6, 5), (5, 6)]).slide(start, 300, 300) == start
}

test "nothing leaves the chart" {
  expect with_land([]).slide(Spot { x: 10, y: 63_990 }, -500, 500) == Spot { x: 0, y: 63_999 }
  expect Spot.near(vec2(200.0, -3.0)) == Spot { x: 95_999, y: 0 }
}

test "a cell's middle is in that cell" {
  for cell in 0..cell_count { expect Spot.near(middle_of(cell)).cell() == cell }
}

test "distance is measured in a straight line" {
  other = Spot { x: 6200, y: 6300 }
  expect start.is_within(500, other) and not start.is_within(499, other)
}

test "the sea is as near as its nearest spot, and land on the chart's edge isn't sea" {
  expect with_land([]).has_sea_within(6000, Spot { x: 6999, y: 30_500 })
  expect not with_land([]).has_sea_within(6000, Spot { x: 7000, y: 30_500 })
  expect not with_land([(0, 30)]).has_sea_within(6000, Spot { x: 6999, y: 30_500 })
}

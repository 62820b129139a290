// A wall runs down column 20, from the top of the chart to this row.
fn walled(end_row: Int) -> Chart {
  Chart {
    is_wet: List.filled_by(cell_count, cell => cell % columns != 20 or cell / columns >= end_row),
  }
}

const west = Spot { x: 15_500, y: 5_500 }
const east = Spot { x: 25_500, y: 5_500 }

test "distance goes round the end of a wall" {
  expect distances_from(west, walled(10))[east.cell()] == 20
  expect is_one_body(walled(10), west)
}

test "a wall right across the chart parts the water" {
  expect distances_from(west, walled(64))[east.cell()] is none
  expect not is_one_body(walled(64), west)
}

test "a route is straight where it can be, and otherwise bends round the wall" {
  expect between(west, east, walled(3)) == [west.point(), east.point()]
  route = between(west, east, walled(10))
  expect route.first() == west.point() and route.last() == east.point() and route.size <= 4
  expect route.any(point => point.y > 10.0)
  for index in 1..route.size {
    expect is_in_sight(route[index - 1], route[index], walled(10))
  }
}

test "a spot on the shore is nudged into the water, but one that's inland isn't" {
  expect nearest_water(west, walled(10)) == west
  expect nearest_water(Spot { x: 20_900, y: 5_400 }, walled(10)) == Spot { x: 21_500, y: 5_500 }
  expect nearest_water(west, Chart { is_wet: List.filled(cell_count, false) }) is none
}

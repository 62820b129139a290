// A wall runs down column 20, from the top of the chart to this row.
fn walled(end_row: Int) -> Chart {
  Chart {
    is_wet: List.filled_by(cell_count, cell => cell % columns != 20 or cell / columns >= end_row),
  }
}

const west = Spot { x: 15_500, y: 5_500 }
const east = Spot { x: 25_500, y: 5_500 }

test "distance goes round the end of a wall" {
  expect distances_from(west, walled(10))[east.cell()] == 20
  expect is_one_body(walled(10), west)
}

test "a wall right across the chart parts the water" {
  expect distances_from(west, walled(64))[east.cell()] is none
  expect not is_one_body(walled(64), west)
}

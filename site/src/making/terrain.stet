// The shape of the land and the seabed.
import vectors { vec2 }
import ../rules/chart { Chart, Point, cell_count, columns, rows }

const corner_columns = columns + 1
const corner_count = corner_columns * (rows + 1)

// The ground's height at each corner of the chart's cells. It's roughly the distance inland, so
// it's negative under water.
pub type Terrain { heights: List<F64> } where heights.size == corner_count

pub fn Terrain.of(height: fn(Point) -> F64) -> Terrain {
  heights = List.filled_by(corner_count, corner => {
    height(vec2(F64(corner % corner_columns), F64(corner / corner_columns)))
  })

  Terrain { heights }
}

pub fn Terrain.height(self, column: Int, row: Int) -> F64 {
  @heights[row * corner_columns + column]
}

// A cell is water only if all four of its corners are, so no drawn shore ever enters such a cell.
pub fn Terrain.chart(self) -> Chart {
  Chart { is_wet: List.filled_by(cell_count, cell => @highest_corner(cell) < 0.0) }
}

pub fn Terrain.highest_corner(self, cell: Int) -> F64 {
  (column, row) = (cell % columns, cell / columns)
  upper = max(@height(column, row), @height(column + 1, row))
  lower = max(@height(column, row + 1), @height(column + 1, row + 1))
  max(upper, lower)
}

test "one dry corner makes land of the four cells round it" {
  coast = Terrain.of(point => if point == vec2(5.0, 2.0) { 1.0 } else { -1.0 }).chart()
  expect coast.is_wet.count(is_wet => not is_wet) == 4
  for cell in [100, 101, 196, 197] { expect not coast.is_wet[cell] }
}

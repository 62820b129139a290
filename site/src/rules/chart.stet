// Where the water is, and how something moves through it without touching land.
import json { Json }
import vectors { Vec2, vec2 }

pub const columns = 96
pub const rows = 64
pub const cell_count = columns * rows

// Positions are whole numbers, this many to a cell, so that no rounding can put one ashore.
pub const cell_size = 1000
const width = columns * cell_size
const height = rows * cell_size

type Across = Int where 0 <= it < width
type Down = Int where 0 <= it < height

// A move is at most one cell long each way, so it can't jump over a cell.
pub type Stride = Int where -cell_size <= it <= cell_size

// A position or a velocity, measured in cells. It's for physics and drawing, and not for rules.
pub type Point = Vec2<F64>

// An exact position, measured from the chart's top left corner.
pub data Spot { x: Across, y: Down }
pub Spot is Json

// The spot on the chart that's nearest to a point.
pub fn Spot.near(point: Point) -> Spot {
  scaled = point * F64(cell_size)
  Spot { x: scaled.x.to_int_clamped(0, width - 1), y: scaled.y.to_int_clamped(0, height - 1) }
}

pub fn Spot.point(self) -> Point { vec2(F64(@x) / F64(cell_size), F64(@y) / F64(cell_size)) }

pub fn Spot.cell(self) -> Size { @y / cell_size * columns + @x / cell_size }

pub fn Spot.is_within(self, distance: Across, other: Spot) -> Bool {
  (dx, dy) = (@x - other.x, @y - other.y)
  dx * dx + dy * dy <= distance * distance
}

pub fn middle_of(cell: Int) -> Point { vec2(F64(cell % columns) + 0.5, F64(cell / columns) + 0.5) }

// Any water in the chart's outermost cells is the open sea.
pub fn is_on_edge(cell: Size) -> Bool {
  (column, row) = (cell % columns, cell / columns)
  column == 0 or row == 0 or column == columns - 1 or row == rows - 1
}

// `is_wet` has each cell, row by row.
pub data Chart { is_wet: List<Bool> } where is_wet.size == cell_count

pub fn Chart.is_water(self, spot: Spot) -> Bool { @is_wet[spot.cell()] }

// Whether any of the open sea is this near, as the gull flies.
pub fn Chart.has_sea_within(self, distance: Across, from: Spot) -> Bool {
  claim result == any sea: Spot {
    @is_water(sea) and is_on_edge(sea.cell()) and sea.is_within(distance, from)
  }

  for cell in 0..cell_count {
    if @is_wet[cell] and is_on_edge(cell) and nearest_in(cell, from).is_within(distance, from) {
      return true
    }
  }

  false
}

fn nearest_in(cell: Size, from: Spot) -> Spot {
  require cell < cell_count
  claim result.cell() == cell
  claim every other: Spot {
    every distance: Across {
      if other.cell() == cell and other.is_within(distance, from) {
        result.is_within(distance, from)
      }
    }
  }

  (left, top) = (cell % columns * cell_size, cell / columns * cell_size)
  Spot { x: from.x.clamp(left, left + cell_size - 1), y: from.y.clamp(top, top + cell_size - 1) }
}

// The whole rectangle between two spots is water, and so the straight line between them is too.
pub spec fn Chart.is_clear(self, from: Spot, to: Spot) -> Bool {
  every spot: Spot {
    if is_between(spot.x, from.x, to.x) and is_between(spot.y, from.y, to.y) { @is_water(spot) }
  }
}

spec fn is_between(value: Int, one: Int, other: Int) -> Bool {
  one <= value <= other or other <= value <= one
}

// Moves by `dx` and `dy`, or slides along the shore if that's in the way.
pub fn Chart.slide(self, from: Spot, dx: Stride, dy: Stride) -> Spot {
  proved require @is_water(from)
  claim @is_water(result) and @is_clear(from, result)

  // Only land or the chart's edge can cut a move short.
  claim every goal: Spot {
    if goal.x == from.x + dx and goal.y == from.y + dy and @is_clear(from, goal) { result == goal }
  }

  to = Spot { x: (from.x + dx).clamp(0, width - 1), y: (from.y + dy).clamp(0, height - 1) }
  across = Spot { x: to.x, y: from.y }
  down = Spot { x: from.x, y: to.y }
  match (@is_water(across), @is_water(down)) {
    (true, true) if @is_water(to) => to
    (true, _) => across
    (false, true) => down
    (false, false) => from
  }
}

// Ways through the water that take no account of its currents.
import ./chart { Chart, Point, Spot, cell_count, columns }

// The number of cells between each cell and `start`, or none where no water joins them.
pub fn distances_from(start: Spot, coast: Chart) -> List<Int?> {
  var distances: List<Int?> = List.filled(cell_count, none)
  distances[start.cell()] = 0
  var waiting = Deque<(Int, Int)>()
  waiting.push_back((start.cell(), 0))
  while waiting.pop_front() is some((cell, distance)) {
    for next in neighbors(cell) {
      if not coast.is_wet[next] or distances[next] is not none { continue }
      distances[next] = distance + 1
      waiting.push_back((next, distance + 1))
    }
  }

  distances
}

fn neighbors(cell: Int) -> List<Int> {
  [cell - columns, cell - 1, cell + 1, cell + columns].filter(next => {
    0 <= next < cell_count and (next % columns - cell % columns).abs() <= 1
  })
}

// All the water is joined to `start`, so there are no ponds.
pub fn is_one_body(coast: Chart, start: Spot) -> Bool {
  reached = distances_from(start, coast).count(distance => distance is not none)
  coast.is_water(start) and reached == coast.is_wet.count(is_wet => is_wet)
}

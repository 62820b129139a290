// Ways through the water that take no account of its currents.
import vectors { vec2 }
import ./chart { Chart, Point, Spot, cell_count, columns }

// The number of cells between each cell and `start`, or none where no water joins them.
pub fn distances_from(start: Spot, coast: Chart) -> List<Int?> {
  var distances: List<Int?> = List.filled(cell_count, none)
  distances[start.cell()] = 0
  var waiting = Deque<(Int, Int)>()
  waiting.push_back((start.cell(), 0))
  while waiting.pop_front() is some((cell, distance)) {
    for next in neighbors(cell) {
      if not coast.is_wet[next] or distances[next] is not none { continue }
      distances[next] = distance + 1
      waiting.push_back((next, distance + 1))
    }
  }

  distances
}

fn neighbors(cell: Int) -> List<Int> {
  [cell - columns, cell - 1, cell + 1, cell + columns].filter(next => {
    0 <= next < cell_count and (next % columns - cell % columns).abs() <= 1
  })
}

// All the water is joined to `start`, so there are no ponds.
pub fn is_one_body(coast: Chart, start: Spot) -> Bool {
  reached = distances_from(start, coast).count(distance => distance is not none)
  coast.is_water(start) and reached == coast.is_wet.count(is_wet => is_wet)
}

// A short line from one spot to another that bends round any land in the way.
pub fn between(from: Spot, to: Spot, coast: Chart) -> List<Point> {
  claim result.size >= 2
  claim identical(result[0], from.point()) and identical(result[result.size - 1], to.point())

  if is_in_sight(from.point(), to.point(), coast) { return [from.point(), to.point()] }

  steps = [from.point()]
    + cells_between(from, to, coast).map(cell => chart.middle_of(cell))
    + [to.point()]
  var route: List<Point> = [from.point()], at = 0
  while at < steps.size - 1 {
    farthest = steps.find_last_where(step => is_in_sight(steps[at], step, coast)) else at
    at = max(farthest, at + 1)
    route.push(steps[at])
  }

  route
}

fn cells_between(from: Spot, to: Spot, coast: Chart) -> List<Int> {
  distances = distances_from(to, coast)
  var cell: Int = from.cell()
  var cells: List<Int> = [cell]
  for distance in reverse 0..(distances[cell] else panic("no water joins the two spots")) {
    cell =
      neighbors(cell).first_where(next => distances[next] == distance) else panic("a way was lost")
    cells.push(cell)
  }

  cells
}

fn is_in_sight(from: Point, to: Point, coast: Chart) -> Bool {
  samples = ((to - from).length() * 4.0).to_int_clamped(1, 1000)
  for index in 0..=samples {
    if not coast.is_water(Spot.near(from.mix(to, F64(index) / F64(samples)))) { return false }
  }

  true
}

// The spot itself if it's in water, or else water that's right beside it. The drawn shore lies a
// little beyond the last cell of water, so a click on blue may need this nudge.
pub fn nearest_water(spot: Spot, coast: Chart) -> Spot? {
  claim if coast.is_water(spot) { result == spot }
  claim if result is some(found) { coast.is_water(found) }

  if coast.is_water(spot) { return spot }

  middle = chart.middle_of(spot.cell())
  around =
    List.filled_by(9, index => Spot.near(middle + vec2(F64(index % 3 - 1), F64(index / 3 - 1))))
  around
    .filter(other => coast.is_water(other))
    .min_by(other => (other.point() - spot.point()).length())
}

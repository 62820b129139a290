// Turns a wished-for flow into one that real water could follow. It finds the pressure that stops
// water from piling up anywhere, which also steers it round the land.
import vectors { vec2 }
import ../rules/chart { Chart, Point, cell_count, columns }
import ../rules/currents { Flow }

const sweeps = 260

// Each sweep overshoots by this factor, which makes the pressure settle far sooner.
const overshoot = 1.94

// `wish` gives the velocity that's wanted at a point, and `supply` has the water that wells up in
// each cell, or drains from it if that's negative. The open sea makes up the difference.
pub fn settle(coast: Chart, supply: [F64], wish: fn(Point) -> Point) -> Flow {
  gates = gates_of(coast)
  var flow = Flow.uniform(0.0, 0.0)
  for cell in 0..cell_count {
    middle = chart.middle_of(cell)
    if gates.east[cell] > 0.0 { flow.east[cell] = wish(middle + vec2(0.5, 0.0)).x }
    if gates.south[cell] > 0.0 { flow.south[cell] = wish(middle + vec2(0.0, 0.5)).y }
  }

  pressure = find_pressure(gates, flow, supply)
  for cell in 0..cell_count - columns {
    flow.east[cell] += gates.east[cell] * (pressure[cell] - pressure[cell + 1])
    flow.south[cell] += gates.south[cell] * (pressure[cell] - pressure[cell + columns])
  }

  flow
}

// Has 1 for each side that's between two cells of water, and 0 for the rest.
fn gates_of(coast: Chart) -> Flow {
  var gates = Flow.uniform(0.0, 0.0)
  for cell in 0..cell_count - columns {
    if not coast.is_wet[cell] { continue }
    if (cell + 1) % columns != 0 and coast.is_wet[cell + 1] { gates.east[cell] = 1.0 }
    if coast.is_wet[cell + columns] { gates.south[cell] = 1.0 }
  }

  gates
}

fn open_sides(gates: Flow, cell: Int) -> F64 {
  gates.east[cell] + gates.east[cell - 1] + gates.south[cell] + gates.south[cell - columns]
}

fn outflow(flow: Flow, cell: Int) -> F64 {
  flow.east[cell] - flow.east[cell - 1] + flow.south[cell] - flow.south[cell - columns]
}

// This is successive over-relaxation. The pressure stays at 0 in the open sea.
fn find_pressure(gates: Flow, flow: Flow, supply: [F64]) -> List<F64> {
  inner = List
    .filled_by(cell_count, cell => i32(cell))
    .filter(cell => not chart.is_on_edge(Size(cell)) and open_sides(gates, cell) > 0.0)
  surplus = inner.map(cell => supply[cell] - outflow(flow, cell))
  var pressure = List.filled(cell_count, 0.0)
  for _ in 0..sweeps {
    for index, cell in inner {
      around = gates.east[cell] * pressure[cell + 1]
        + gates.east[cell - 1] * pressure[cell - 1]
        + gates.south[cell] * pressure[cell + columns]
        + gates.south[cell - columns] * pressure[cell - columns]
      balanced = (around + surplus[index]) / open_sides(gates, cell)
      pressure[cell] += overshoot * (balanced - pressure[cell])
    }
  }

  pressure
}

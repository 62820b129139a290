// How fast the water moves, at any place and any stage of the tide.
import vectors { vec2 }
import ./chart { Point, Spot, cell_count, cell_size, columns }
import ./tide

// One unchanging pattern of flow, as the speed through each cell's east and south sides. Speeds are
// in cells a tide.
pub data Flow { east: List<F64>, south: List<F64> }
  where east.size == cell_count and south.size == cell_count

pub fn Flow.uniform(east: F64, south: F64) -> Flow {
  Flow { east: List.filled(cell_count, east), south: List.filled(cell_count, south) }
}

// Blending between opposite sides slows the water to nothing as it nears a shore.
pub fn Flow.at(self, spot: Spot) -> Point {
  cell = spot.cell()
  if chart.is_on_edge(cell) { return vec2(@east[cell], @south[cell]) }

  across = F64(spot.x % cell_size) / F64(cell_size)
  down = F64(spot.y % cell_size) / F64(cell_size)
  vec2(
    @east[cell - 1] * (1.0 - across) + @east[cell] * across,
    @south[cell - columns] * (1.0 - down) + @south[cell] * down,
  )
}

// `steady` always runs. `mid_ebb` and `high_water` are added in full at those stages, and run
// backward half a tide later.
pub data Currents { steady: Flow, mid_ebb: Flow, high_water: Flow }

pub fn Currents.at(self, spot: Spot, tick: F64) -> Point {
  @steady.at(spot) + @mid_ebb.at(spot) * tide.ebb(tick) + @high_water.at(spot) * tide.level(tick)
}

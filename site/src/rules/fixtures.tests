// Waters that are simple enough to work out by hand.
import ./chart { Chart, Spot, cell_count }
import ./currents { Currents, Flow }
import ./drift { Release, Waters }
import ./tide { Hour }

// Open water that runs east at `speed` cells a tide, so 7.2 is a tenth of a cell each tick. The
// intake's reach begins at x = 60,000 for anything at y = 30,000.
pub fn river(speed: F64) -> Waters {
  still = Flow.uniform(0.0, 0.0)
  Waters {
    chart: Chart { is_wet: List.filled(cell_count, true) },
    currents: Currents { steady: Flow.uniform(speed, 0.0), mid_ebb: still, high_water: still },
    intake: Spot { x: 62_500, y: 30_000 },
  }
}

pub fn release_at(x: Int, y: Int, hour: Hour = 0) -> Release {
  Release { spot: Spot { x, y }, hour }
}

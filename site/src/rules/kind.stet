// The two ways to survey a chart, and the water that a net survey closes.
import json { Json }
import ./chart { Spot, cell_size }

pub table Kind | title: Str    | star_factor: Int {
  cove         | "Cove survey" | 1
  net          | "Net survey"  | 2
}

pub Kind is Json

pub const closed_reach = 8 * cell_size

// A net survey takes no drop within eight cells of any mark, in a straight line.
pub fn Kind.closes(self, spot: Spot, marks: [Spot]) -> Bool {
  spec is_near_cove = any mark in marks {
    (spot.x - mark.x) * (spot.x - mark.x) + (spot.y - mark.y) * (spot.y - mark.y) <= 8000 * 8000
  }

  claim result == (self == :net and is_near_cove)

  self == :net and marks.any(mark => spot.is_within(closed_reach, mark))
}

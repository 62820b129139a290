// Where the floats' numbers go on the intake's log. Those that share an hour each get a tile, in a
// small block round the middle of that hour's cell. Sizes are in the log's own units.
import ../rules/tide { TideTime }

pub const tile_width = 9
pub const tile_height = 10

// It's number `rank`, from 0, of the `sharing` floats that came at `time`.
pub data Arrival { float: Size, time: TideTime, rank: Size, sharing: Size } where rank < sharing

pub fn Arrival.of(times: [TideTime?], float: Size) -> Arrival? {
  require float < times.size
  claim result?.time == times[float]

  time = try times[float]
  rank = times[..float].count(other => other == time)
  later = times[float + 1..].count(other => other == time)
  Arrival { float, time, rank, sharing: rank + 1 + later }
}

// No two floats are given the same tile.
pub proof fn has_own_tile(times: [TideTime?], earlier: Size, later: Size) {
  require earlier < later < times.size
  claim if Arrival.of(times, earlier) is some(one) and Arrival.of(times, later) is some(other) {
    one.time != other.time or (one.sharing == other.sharing and one.rank < other.rank)
  }
}

// The middle of its tile, from the middle of the cell. Three or more make two rows, so that a block
// is wider than its cell only when it has all five floats, and so no neighbor.
pub fn Arrival.offset(self) -> (F64, F64) {
  upper = if @sharing <= 2 { @sharing } else { @sharing.ceil_div(2) }
  (column, across, row) = if @rank < upper {
    (@rank, upper, 0)
  } else {
    (@rank - upper, @sharing - upper, 1)
  }

  rows = if upper == @sharing { 1 } else { 2 }
  (centered(column, across, tile_width), centered(row, rows, tile_height))
}

fn centered(place: Int, count: Int, size: Int) -> F64 { F64((2 * place + 1 - count) * size) / 2.0 }

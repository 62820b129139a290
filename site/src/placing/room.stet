// The room that something takes up on the chart, and the search for some that's free.
import ../making/shapes { direction }
import ../rules/chart { Point, columns, rows }
import ./enlargement { Enlargement }

// A step is in a label's pixels.
const search_step = 4.0
const search_steps = 60

// A rectangle of the chart, in cells.
pub data Room { from: Point, to: Point }

pub fn Room.around(middle: Point, reach: Point) -> Room {
  Room { from: middle - reach, to: middle + reach }
}

pub fn Room.moved_by(self, offset: Point) -> Room {
  Room { from: @from + offset, to: @to + offset }
}

pub fn Room.meets(self, other: Room) -> Bool {
  @from.x < other.to.x and other.from.x < @to.x and @from.y < other.to.y and other.from.y < @to.y
}

fn Room.meets_any(self, others: [Room]) -> Bool { others.any(other => @meets(other)) }

pub fn Room.is_on_chart(self) -> Bool {
  @from.x >= 0.0 and @from.y >= 0.0 and @to.x <= F64(columns) and @to.y <= F64(rows)
}

// Looks round wider and wider circles. `needed` is the room to find, measured from the result.
pub fn nearest_free(
  wish: Point,
  needed: Room,
  enlargement: Enlargement,
  taken: [Room],
  dots: [Room],
) -> Point? {
  pixel = enlargement.pixel()
  for step in 0..search_steps {
    turns = max(8 * step, 1)
    for turn in 0..turns {
      place = wish + direction(F64(turn) / F64(turns)) * (F64(step) * search_step * pixel)
      room = needed.moved_by(place)
      if room.is_on_chart() and not room.meets_any(taken) and not room.meets_any(dots) {
        return place
      }
    }
  }

  none
}

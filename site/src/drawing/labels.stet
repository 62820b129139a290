// Where the reports' labels go, so that none hides another. A label is a ring with the report's
// number, and in a net survey a flag to the right of that with its haul.
import vectors { vec2 }
import ../making/shapes { direction }
import ../rules/chart { Point, columns, rows }
import ../rules/haul { Haul }
import ../rules/reports { Leg }
import ./pen { cell_pixels }

// These sizes are in the screen's pixels, or more on a chart that's over 960 wide.
pub const ring_radius = 9.0
const gap = 1.0
const search_step = 4.0
const search_steps = 60

// `place` is the middle of its ring, which is at the `report` itself unless that's taken.
pub data Label { float: Size, number: Int, haul: Haul?, report: Point, place: Point }

// A rectangle of the chart, in cells.
pub data Room { from: Point, to: Point }

pub fn Room.around(middle: Point, reach: Point) -> Room {
  Room { from: middle - reach, to: middle + reach }
}

fn Room.meets(self, other: Room) -> Bool {
  @from.x < other.to.x and other.from.x < @to.x and @from.y < other.to.y and other.from.y < @to.y
}

fn Room.is_on_chart(self) -> Bool {
  @from.x >= 0.0 and @from.y >= 0.0 and @to.x <= F64(columns) and @to.y <= F64(rows)
}

// How far a haul's flag sticks out from its ring.
pub table flag_width(haul: Haul?) -> F64 {
  none               => 0.0
  some(:empty)       => 12.0
  some(:tide(1..=9)) => 21.0
  else               => 28.0
}

// `scale` is how much the labels are enlarged, and `taken` has what they must keep off.
pub fn lay_out(heard: [List<Leg>], scale: F64, take taken: List<Room>) -> List<Label> {
  var labels = List<Label>()
  for float, legs in heard {
    for leg in legs {
      number = leg.number else continue
      labels.push(Label { float, number, haul: leg.haul, report: leg.end(), place: leg.end() })
    }
  }

  // It's the low hauls whose places matter most, so they choose first.
  labels.sort_by(label => if label.haul is some(:tide(number)) { number } else { Int.max_value() })
  pixel = scale / cell_pixels
  for edit label in labels {
    // On a chart that's full, it overlaps the others until the player zooms in.
    label.place = nearest_free(label.report, label.haul, pixel, taken) else label.report
    taken.push(room_for(label.place, label.haul, pixel))
  }

  labels
}

fn room_for(place: Point, haul: Haul?, pixel: F64) -> Room {
  reach = vec2(ring_radius + gap, ring_radius + gap) * pixel
  Room { from: place - reach, to: place + reach + vec2(flag_width(haul) * pixel, 0.0) }
}

// Looks round wider and wider circles.
fn nearest_free(report: Point, haul: Haul?, pixel: F64, taken: [Room]) -> Point? {
  for step in 0..search_steps {
    turns = max(8 * step, 1)
    for turn in 0..turns {
      place = report + direction(F64(turn) / F64(turns)) * (F64(step) * search_step * pixel)
      room = room_for(place, haul, pixel)
      if room.is_on_chart() and not taken.any(other => other.meets(room)) { return place }
    }
  }

  none
}

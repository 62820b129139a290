// Where the coves' tags go, so that they hide neither a mark nor each other.
import vectors { vec2 }
import ../making/layout { Inlet }
import ../rules/chart { Point, Spot, cell_count, cell_size, columns, rows }

// A tag has a cove's whole name, or on a small chart just its initial. This is the most room that
// it takes each way from its middle, in a Spot's units. cove_tags.css keeps it within that.
pub table Form | across: Int | down: Int {
  whole        | 11_000      | 1900
  initial      | 4100        | 4100
}

// This is a mark's ring, and a little water round it.
const mark_room = cell_size

// Gives the middle of each inlet's tag.
pub fn places(inlets: [Inlet], marks: [Spot], form: Form) -> List<Spot> {
  claim result.size == inlets.size

  // Every mark is more than a cell from every tag, and no two tags meet.
  claim every tag in result {
    every mark in marks {
      (tag.x - mark.x).abs() > form.across + 1000 or (tag.y - mark.y).abs() > form.down + 1000
    }
  }

  claim every later in 0..result.size {
    every earlier in 0..later {
      (one, other) = (result[later], result[earlier])
      (one.x - other.x).abs() > 2 * form.across or (one.y - other.y).abs() > 2 * form.down
    }
  }

  var placed = List<Spot>()
  for inlet in inlets {
    placed.push(nearest_free(behind(inlet), form, marks, placed))
  }

  placed
}

// A tag is best on the land behind its cove. It's wide, so it sits above or below the pool.
fn behind(inlet: Inlet) -> Point {
  side = if inlet.pool.middle.y < F64(rows) / 2.0 { -1.0 } else { 1.0 }
  inlet.pool.middle + vec2(inlet.heading().x * 4.0, side * (inlet.pool.radius + 2.2))
}

fn nearest_free(wish: Point, form: Form, marks: [Spot], placed: [Spot]) -> Spot {
  claim is_free(result, form, marks, placed)

  best = on_chart(wish, form)
  if is_free(best, form, marks, placed) { return best }

  List
      .filled_by(cell_count, cell => on_chart(chart.middle_of(cell), form))
      .filter(place => is_free(place, form, marks, placed))
      .min_by(place => (place.point() - wish).length())
    else panic("eight coves can't fill the chart")
}

// The nearest place at which the whole tag is on the chart.
fn on_chart(point: Point, form: Form) -> Spot {
  spot = Spot.near(point)
  Spot {
    x: spot.x.clamp(form.across, columns * cell_size - form.across),
    y: spot.y.clamp(form.down, rows * cell_size - form.down),
  }
}

fn is_free(place: Spot, form: Form, marks: [Spot], placed: [Spot]) -> Bool {
  marks.all(mark => are_apart(place, mark, form.across + mark_room, form.down + mark_room))
    and placed.all(tag => are_apart(place, tag, 2 * form.across, 2 * form.down))
}

fn are_apart(one: Spot, other: Spot, across: Int, down: Int) -> Bool {
  (one.x - other.x).abs() > across or (one.y - other.y).abs() > down
}

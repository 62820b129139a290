// Where the coves' tags go, so that they hide neither a mark nor each other, and keep out of
// the coves' mouths.
import vectors { vec2 }
import ../making/layout { Inlet }
import ../rules/chart { Point, Spot, cell_count, cell_size, columns, rows }

// A tag has a cove's name, which takes fewer cells on a large chart, or on a small one just its
// initial. This is the most room that it takes each way from its middle, in a Spot's units.
// cove_tags.css keeps it within that.
pub table Form | across: Int | down: Int {
  slim_name    | 7500        | 1300
  wide_name    | 11_000      | 1900
  initial      | 4100        | 4100
}

// The form that cove_tags.css gives the tags, on a chart that's this many pixels wide.
pub fn Form.at_width(width: F64) -> Form {
  if width <= 512.0 { :initial } else if width < 752.0 { :wide_name } else { :slim_name }
}

pub fn Form.reach(self) -> Point { Spot { x: @across, y: @down }.point() }

// A tag that's more cells than this from its mark no longer looks like that cove's.
const farthest = 11.5

// This is a mark's ring, and a little water round it.
const mark_room = cell_size

// Gives the middle of each inlet's tag.
pub fn places(inlets: [Inlet], marks: [Spot], form: Form) -> List<Spot> {
  claim result.size == inlets.size

  // Every mark is more than a cell from every tag, and no two tags meet.
  claim every tag in result {
    every mark in marks {
      (tag.x - mark.x).abs() > form.across + 1000 or (tag.y - mark.y).abs() > form.down + 1000
    }
  }

  claim every later in 0..result.size {
    every earlier in 0..later {
      (one, other) = (result[later], result[earlier])
      (one.x - other.x).abs() > 2 * form.across or (one.y - other.y).abs() > 2 * form.down
    }
  }

  var placed = List<Spot>()
  for index, inlet in inlets {
    place = nearest_free(behind(inlet), form, marks, placed, tag => {
      is_beside(marks[index], marks, tag) and not inlets.any(cove => is_in_mouth(tag, form, cove))
    })

    placed.push(place)
  }

  placed
}

// A tag is best on the land behind its cove. It's wide, so it sits above or below the pool.
fn behind(inlet: Inlet) -> Point {
  side = if inlet.pool.middle.y < F64(rows) / 2.0 { -1.0 } else { 1.0 }
  inlet.pool.middle + vec2(inlet.heading().x * 4.0, side * (inlet.pool.radius + 2.2))
}

// It gives a place that `suits`, unless none of those is free.
fn nearest_free(
  wish: Point,
  form: Form,
  marks: [Spot],
  placed: [Spot],
  suits: fn(Spot) -> Bool,
) -> Spot {
  claim is_free(result, form, marks, placed)

  best = on_chart(wish, form)
  if is_free(best, form, marks, placed) and suits(best) { return best }

  List
      .filled_by(cell_count, cell => on_chart(chart.middle_of(cell), form))
      .filter(place => is_free(place, form, marks, placed))
      .min_by(place => (not suits(place), (place.point() - wish).length()))
    else panic("eight coves can't fill the chart")
}

fn is_beside(own: Spot, marks: [Spot], tag: Spot) -> Bool {
  distance = (own.point() - tag.point()).length()
  distance <= farthest and marks.all(mark => (mark.point() - tag.point()).length() >= distance)
}

// A mouth is the cove's neck, from the edge of its pool out to the basin.
fn is_in_mouth(tag: Spot, form: Form, inlet: Inlet) -> Bool {
  (middle, reach) = (tag.point(), form.reach())
  inner = inlet.pool.middle - inlet.heading() * inlet.pool.radius
  [0.0, 0.25, 0.5, 0.75, 1.0].any(share => {
    away = inner.mix(inlet.neck.from, share) - middle
    vec2(max(away.x.abs() - reach.x, 0.0), max(away.y.abs() - reach.y, 0.0)).length()
      < inlet.neck.radius
  })
}

// The nearest place at which the whole tag is on the chart.
fn on_chart(point: Point, form: Form) -> Spot {
  spot = Spot.near(point)
  Spot {
    x: spot.x.clamp(form.across, columns * cell_size - form.across),
    y: spot.y.clamp(form.down, rows * cell_size - form.down),
  }
}

fn is_free(place: Spot, form: Form, marks: [Spot], placed: [Spot]) -> Bool {
  marks.all(mark => are_apart(place, mark, form.across + mark_room, form.down + mark_room))
    and placed.all(tag => are_apart(place, tag, 2 * form.across, 2 * form.down))
}

fn are_apart(one: Spot, other: Spot, across: Int, down: Int) -> Bool {
  (one.x - other.x).abs() > across or (one.y - other.y).abs() > down
}

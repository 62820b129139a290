// The currents, which show at night as specks of water that ride them for a while and start over.
import math { pi }
import ../rules/chart { Point, Spot, cell_count }
import ../rules/drift { Waters }
import ./pen { Pen }

// These are in ticks.
const ripple_life = 20
const ripple_length = 7

// The ripples are dealt into generations, and those of one generation fade together.
const generations = 7
const cells_per_ripple = 5

pub fn draw(pen: Pen, waters: Waters, tick: F64) {
  for generation in 0..generations {
    head_start = F64(generation * ripple_life) / F64(generations)
    age = (tick + head_start).floor_mod(F64(ripple_life))
    for cell in generation * cells_per_ripple..cell_count by generations * cells_per_ripple {
      start = Spot.near(chart.middle_of(cell) + F64(cell * cell % 11) / 7.0)
      pen.line(ripple(waters, start, tick - age, age))
    }

    pen.faded(0.55 * (pi * age / F64(ripple_life)).sin(), () => pen.stroke("#4a8ac4", 1.0))
  }
}

fn ripple(waters: Waters, start: Spot, born: F64, age: F64) -> List<Point> {
  if not waters.chart.is_water(start) { return [] }

  steps = age.to_int_clamped(0, ripple_life)
  var spot = start
  var points: List<Point> = [spot.point()]
  for step in 0..=steps {
    spot = waters.carry(spot, born + F64(step))
    points.push(spot.point())
  }

  points[steps + 1] = points[steps].mix(points[steps + 1], age - F64(steps))
  points[max(steps - ripple_length, 0)..]
}

// What the player pencils onto the chart: each float's reports, and the next drop's aim.
import vectors { vec2 }
import ../rules/chart { Point }
import ../rules/reports { Leg, Voyage }
import ../rules/tide { last_tick }
import ./pen { Pen, cell_pixels }
import ./sheet { Light }

pub const float_colors: List<Literal> = ["#d1431d", "#1f66d0", "#17824a", "#8543c9", "#a36400"]

// A leg is drawn in over this many ticks once its report has come, and its ripple lasts longer.
const drawing_ticks = 22.0
const ripple_ticks = 60.0

// These are in cells, before they're enlarged.
pub const float_radius = 1.35
pub const dot_radius = 0.35
pub const aim_radius = 1.5

const origin: Point = vec2(0.0, 0.0)

// Digits have no tails, so they look centered when they're set a little low.
const figure_middle: Point = vec2(0.0, 0.06)

// Draws as much of a voyage as has been reported by `tick`, and a line from the drop to `place`,
// where its float will be drawn.
pub fn draw_voyage(pen: Pen, voyage: Voyage, index: Size, place: Point, tick: F64) {
  color = float_colors[index]
  pen.line([voyage.track.release.spot.point(), place])
  pen.stroke(color, 1.5 * pen.symbol_size)

  heard = voyage.heard(tick.to_int_clamped(0, last_tick))
  for leg in heard {
    pen.line(first_part(leg.route, (tick - F64(leg.end_tick)) / drawing_ticks))
  }

  pen.stroke(color, 2.0 * pen.symbol_size, dashes: [0.1, 4.5 * pen.symbol_size])
  for leg in heard { draw_report(pen, leg, color, tick - F64(leg.end_tick)) }
}

fn first_part(route: [Point], share: F64) -> List<Point> {
  if share >= 1.0 { return route }

  reach = share * F64(route.size - 1)
  whole = reach.to_int_clamped(0, route.size - 2)
  route[..whole + 1] + [route[whole].mix(route[whole + 1], reach - F64(whole))]
}

// A report is a dot here, since ReportLabels has its number and its haul.
fn draw_report(pen: Pen, leg: Leg, color: Str, age: F64) {
  at = leg.end()
  if age < ripple_ticks {
    pen.circle(at, 8.0 + 28.0 * (age / ripple_ticks).sqrt())
    pen.faded(1.0 - age / ripple_ticks, () => pen.stroke(color, 2.0))
  }

  pen.placed(at, pen.symbol_size, 0.0, () => {
    if leg.number is not none {
      pen.disc(origin, dot_radius * cell_pixels, color)
    } else {
      draw_cross(pen, color)
    }
  })
}

fn draw_cross(pen: Pen, color: Str) {
  for slope in [-0.4, 0.4] { pen.line([vec2(-0.4, -slope), vec2(0.4, slope)]) }
  pen.stroke(color, 3.0)
}

pub fn draw_float(pen: Pen, at: Point, index: Size) {
  pen.placed(at, pen.symbol_size, 0.0, () => {
    pen.line(diamond(origin, float_radius))
    pen.fill("#ffffff")
    pen.line(diamond(origin, 1.15))
    pen.fill(float_colors[index])
    pen.write("{index + 1}", figure_middle, "bold 11px system-ui, sans-serif", "#ffffff")
  })
}

fn diamond(at: Point, size: F64) -> List<Point> {
  [at + vec2(size, 0.0), at + vec2(0.0, size), at - vec2(size, 0.0), at - vec2(0.0, size)]
}

// It's enlarged too, or a label would hide it.
pub fn draw_aim(pen: Pen, at: Point, light: Light) {
  pen.placed(at, pen.symbol_size, 0.0, () => {
    pen.disc(origin, aim_radius * cell_pixels, "#ffd16688")
    pen.circle(origin, aim_radius * cell_pixels)
    for tip in diamond(origin, 2.2) { pen.line([tip * 0.45, tip]) }
    pen.stroke(if light == :day { "#12263a" } else { "#ffd166" }, 2.0)
  })
}

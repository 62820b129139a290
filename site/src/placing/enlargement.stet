// How much larger things are drawn on a small chart, where they'd otherwise be too small to read.
import vectors { vec2 }
import ../drawing/pen { cell_pixels }
import ../drawing/plot { aim_radius, dot_radius, float_radius }
import ../rules/chart { Point }

// Nothing is enlarged on a chart that's drawn at least this many pixels wide.
pub const full_width = 960.0

// `labels` is the factor for the reports' labels, and the other sizes follow from it.
pub data Enlargement { labels: F64 }

// Labels keep their size on the screen as the chart shrinks. It's rounded, so that a pinch seldom
// has them laid out again.
pub fn Enlargement.at_width(drawn_width: F64) -> Enlargement {
  Enlargement { labels: (max(full_width / drawn_width, 1.0) * 10.0).ceil() / 10.0 }
}

// The floats, their dots and the aim needn't grow as much as labels.
pub fn Enlargement.symbols(self) -> F64 { max(0.8 * @labels, 1.0) }

// One of a label's pixels, in cells.
pub fn Enlargement.pixel(self) -> F64 { @labels / cell_pixels }

// How far each symbol reaches from its middle, in cells.
pub fn Enlargement.float_reach(self) -> Point { vec2(float_radius, float_radius) * @symbols() }
pub fn Enlargement.dot_reach(self) -> Point { vec2(dot_radius, dot_radius) * @symbols() }
pub fn Enlargement.aim_reach(self) -> Point { vec2(aim_radius, aim_radius) * @symbols() }

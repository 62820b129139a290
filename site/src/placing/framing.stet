// How little a view has to move, to show something.
import extra/zoomable { Zoom }
import ../rules/chart { cell_size, columns, rows }
import ./room { Room }

// A stretch across or down, in a Spot's units or in pixels.
pub data Span { from: Int, to: Int } where from <= to

pub fn Span.between(from: F64, to: F64) -> Span { Span { from: whole(from), to: whole(to) } }

fn whole(number: F64) -> Int {
  number.round().to_int() else panic("a place is a finite number")
}

// How far to move `visible`, so that `wanted` is at least `margin` inside it, or else in its
// middle.
pub fn shift(visible: Span, wanted: Span, margin: Size) -> Int {
  spec before = wanted.from - (visible.from + result)
  spec after = visible.to + result - wanted.to
  claim (before >= margin and after >= margin) or (before - after).abs() <= 1
  claim if wanted.to - wanted.from <= visible.to - visible.from { before >= 0 and after >= 0 }
  claim if visible.from + margin <= wanted.from and wanted.to <= visible.to - margin { result == 0 }

  (least, most) = (wanted.to - visible.to + margin, wanted.from - visible.from - margin)
  if least <= most { 0.clamp(least, most) } else { (least + most) / 2 }
}

pub fn panned_to(zoom: Zoom, room: Room) -> Zoom {
  Zoom.new(
    scale: zoom.scale,
    x: new_middle(zoom.x, zoom.scale, room.from.x, room.to.x, columns),
    y: new_middle(zoom.y, zoom.scale, room.from.y, room.to.y, rows),
  )
}

// A middle is a share of the chart's length, as in a Zoom. `from` and `to` are in cells.
fn new_middle(middle: F64, zoomed_by: F64, from: F64, to: F64, cells: Int) -> F64 {
  (length, reach) = (F64(cells * cell_size), 0.5 / zoomed_by)
  visible = Span.between((middle - reach) * length, (middle + reach) * length)
  wanted = Span.between(from * F64(cell_size), to * F64(cell_size))

  // A tenth of the frame is enough to clear the zoom buttons. The view stops at the chart's edge.
  moved = shift(visible, wanted, (visible.to - visible.from) / 10)
  (middle + F64(moved) / length).clamp(reach, 1.0 - reach)
}

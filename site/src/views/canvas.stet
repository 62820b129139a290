// A canvas that covers the chart, and says when it needs painting.
import browser
import ../drawing/pen { Pen, canvas_height, canvas_width }

// The browser may lose a canvas, as when its graphics driver fails, and it restores it blank.
pub helper surface() {
  var canvas: HTMLCanvasElement? = none

  // How often the canvas has come blank, counting when it first appears. Paint again on each.
  pub var wipes = 0

  pub fn keep(element: HTMLCanvasElement) {
    (@canvas, @wipes) = (element, @wipes + 1)
    element.on_contextrestored(_ => @wipes += 1)
  }

  // Clears the canvas, and gives a pen for it. There's none before it has appeared.
  pub fn fresh_pen(symbol_size: F64 = 1.0) -> Pen? {
    Pen.on_blank(try @canvas, symbol_size: symbol_size)
  }
}

pub view Canvas(layer: surface, ...canvas) {
  <canvas width={canvas_width} height={canvas_height} on.mount={layer.keep(element)} ...></canvas>
}

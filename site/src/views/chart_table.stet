// The chart, and all that's plotted on it.
import browser
import ../drawing/pen { Pen, canvas_height, canvas_width }
import ../drawing/sheet { Light }
import ../making/puzzle { Puzzle }

pub view ChartTable(found: Puzzle) {
  <div class="chart"><Sheet found={found} light={:day}/></div>
}

view Sheet(found: Puzzle, light: Light) {
  <canvas
    class="sheet-{light.name}"
    width={canvas_width}
    height={canvas_height}
    aria-hidden="true"
    on.mount={if Pen.on_blank(element) is some(pen) { sheet.draw(pen, found, light) }}
  ></canvas>
}

// The chart, and all that's plotted on it.
import browser
import vectors { vec2 }
import ../drawing/pen { Pen, canvas_height, canvas_width }
import ../drawing/plot
import ../drawing/sheet { Light }
import ../game
import ../launch
import ../making/puzzle { Puzzle }
import ../rules/chart { columns, rows }
import ./cove_tags { CoveTags }
import ./float_list

pub view ChartTable(found: Puzzle) {
  <div class="chart">
    <Sheet found={found} light={:day}/>
    <Plot/>
    <CoveTags found={found}/>
  </div>
}

view Sheet(found: Puzzle, light: Light) {
  <canvas
    class="sheet-{light.name}"
    width={canvas_width}
    height={canvas_height}
    aria-hidden="true"
    on.mount={if Pen.on_blank(element) is some(pen) { sheet.draw(pen, found, light) }}
  ></canvas>
}

view Plot() {
  var canvas: HTMLCanvasElement? = none
  live ticks = List.filled_by(game.floats.size, index => launch.tick_of(index))

  task paint {
    restart on @canvas is none, @ticks, launch.target, float_list.singled_out

    pen = Pen.on_blank(@canvas else return) else return
    for index, voyage in game.floats {
      opacity = if (float_list.singled_out else index) == index { 1.0 } else { 0.2 }
      pen.faded(opacity, () => plot.draw_voyage(pen, voyage, index, @ticks[index]))
    }

    if launch.target is some(spot) { plot.draw_target(pen, spot.point()) }
  }

  <canvas
    class="plot"
    width={canvas_width}
    height={canvas_height}
    role="img"
    aria-label="The chart of the bay, with the reports of {game.floats.size.with_noun("float", "floats")}"
    on.mount={@canvas = element}
    on.click={launch.aim_at(
      vec2(event.x / event.width * F64(columns), event.y / event.height * F64(rows))
    )}
  ></canvas>
}

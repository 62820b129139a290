// All that moves on the chart, by day or by night. It also takes the clicks and keys that aim.
import vectors { vec2 }
import ../aiming
import ../drawing/glow
import ../drawing/pen { Pen }
import ../drawing/plot
import ../drawing/ripples
import ../float_clock
import ../game
import ../keys
import ../night
import ../placing/enlargement { Enlargement }
import ../rules/bay { Bay }
import ../rules/chart { Point, columns, rows }
import ../rules/survey { Survey }
import ./canvas { Canvas, surface }
import ./float_list
import ./viewport

pub view PlotLayer(bay: Bay, float_places: [Point], enlargement: Enlargement) {
  live layer = surface()
  live ticks = List.filled_by(game.floats.size, index => float_clock.tick_of(index))

  task paint {
    restart on @layer.wipes,
      @ticks,
      float_places,
      enlargement.symbols(),
      aiming.aim,
      float_list.singled_out,
      night.tick,
      night.compared

    pen = @layer.fresh_pen(symbol_size: enlargement.symbols()) else return
    paint_plot(pen, bay, game.notes, float_places)
  }

  <Canvas
    layer={@layer}
    class="plot"
    role="button"
    tabindex="0"
    aria-label="The chart of the bay, with the reports of {game.floats.size.with_noun("float", "floats")}"
    on.keydown={if aiming.can_aim { keys.press(event) }}
    on.click={
      aiming.aim_at(vec2(event.x / event.width * F64(columns), event.y / event.height * F64(rows)))
      viewport.show_aim_if_by_key(event)
    }
  />
}

fn paint_plot(pen: Pen, bay: Bay, notes: Survey, float_places: [Point]) {
  claim before paint_night(_, _) { notes.answer is not none }

  if notes.answer is none { paint_day(pen, float_places) } else { paint_night(pen, bay) }
}

fn paint_day(pen: Pen, float_places: [Point]) {
  for index, float in game.floats {
    voyage = float else continue
    pen.faded(
      float_list.opacity(index),
      () => plot.draw_voyage(pen, voyage, index, float_places[index], float_clock.tick_of(index)),
    )
  }

  // The floats come after all the voyages, so that no line or dot can hide a number.
  for index, float in game.floats {
    if float is none { continue }
    pen.faded(float_list.opacity(index), () => plot.draw_float(pen, float_places[index], index))
  }

  if aiming.aim is some(aim) { plot.draw_aim(pen, aim.spot.point(), :day) }
}

fn paint_night(pen: Pen, bay: Bay) {
  ripples.draw(pen, bay.waters, night.tick)
  glow.draw_alarm(pen, bay, night.tick)
  if night.compared is some(cove) and cove != bay.nursery {
    glow.draw_swarm(pen, bay.trials[cove], :amber, night.tick)
  }

  glow.draw_swarm(pen, bay.swarm, :teal, night.tick)

  // The floats come last, so that no jellyfish can hide one.
  for index, float in game.floats {
    voyage = float else continue
    pen.faded(
      float_list.opacity(index),
      () => glow.draw_true_voyage(pen, voyage.track, index, night.tick),
    )
  }

  if aiming.aim is some(aim) { plot.draw_aim(pen, aim.spot.point(), :night) }
}

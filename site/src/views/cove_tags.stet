// Each cove's name, as a button on the chart.
import vectors { vec2 }
import ../game
import ../launch
import ../making/layout { Inlet }
import ../making/puzzle { Puzzle }
import ../night
import ../rules/chart { Point, columns, rows }

pub view CoveTags(found: Puzzle) {
  for index, cove in found.bay.coves key index {
    place = tag_place(found.sketch.inlets[index])
    <button
      class="plain tag"
      class.ruled-out={game.notes.is_ruled_out(index)}
      class.night={night.has_fallen}
      class.nursery={night.has_fallen and index == found.bay.nursery}
      aria-label={cove.name}
      aria-pressed={(if night.has_fallen { night.compared } else { launch.cove }) == index}
      style.left="{100.0 * place.x / F64(columns)}%"
      style.--top="{100.0 * place.y / F64(rows)}%"
      on.click={
        if night.has_fallen { night.compare_with(index) } else { launch.aim_at_cove(index) }
      }
    >
      {cove.name.first_bytes(1)}<span>{cove.name[1..]}</span>
    </button>
  }
}

// A tag goes on the land behind its cove. It's wide, so it sits above or below the pool.
fn tag_place(inlet: Inlet) -> Point {
  side = if inlet.pool.middle.y < F64(rows) / 2.0 { -1.0 } else { 1.0 }
  place = inlet.pool.middle + vec2(inlet.heading().x * 4.0, side * (inlet.pool.radius + 2.2))
  vec2(place.x.clamp(6.5, F64(columns) - 6.5), place.y.clamp(2.0, F64(rows) - 2.0))
}

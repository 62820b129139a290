// Each cove's name, as a button on the chart.
import ../aiming
import ../game
import ../making/puzzle { Puzzle }
import ../night
import ../placing/tags
import ./viewport

pub view CoveTags(puzzle: Puzzle) {
  live marks = puzzle.bay.marks()
  live slim_places = tags.places(puzzle.sketch.inlets, @marks, :slim_name)
  live wide_places = tags.places(puzzle.sketch.inlets, @marks, :wide_name)
  live initial_places = tags.places(puzzle.sketch.inlets, @marks, :initial)

  for index, cove in puzzle.bay.coves key index {
    slim = @slim_places[index].point()
    (wide, initial) = (@wide_places[index].point(), @initial_places[index].point())
    <button
      class="plain tag"
      class.ruled-out={game.notes.is_ruled_out(index)}
      class.night={night.has_fallen}
      class.nursery={night.has_fallen and index == puzzle.bay.nursery}
      aria-label={cove.name}
      aria-pressed={(if night.has_fallen { night.compared } else { aiming.cove }) == index}
      style.--slim-x="{slim.x}"
      style.--slim-y="{slim.y}"
      style.--wide-x="{wide.x}"
      style.--wide-y="{wide.y}"
      style.--initial-x="{initial.x}"
      style.--initial-y="{initial.y}"
      on.click={
        aiming.choose_cove(index)
        viewport.show_aim_if_by_key(event)
      }
    >
      {cove.name.first_bytes(1)}<span>{cove.name[1..]}</span>
    </button>
  }
}

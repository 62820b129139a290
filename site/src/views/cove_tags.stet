// Each cove's name, as a button on the chart.
import ../aiming
import ../drawing/tags
import ../game
import ../making/puzzle { Puzzle }
import ../night

pub view CoveTags(puzzle: Puzzle) {
  live marks = puzzle.bay.marks()
  live slim_places = tags.places(puzzle.sketch.inlets, @marks, :slim)
  live whole_places = tags.places(puzzle.sketch.inlets, @marks, :whole)
  live initial_places = tags.places(puzzle.sketch.inlets, @marks, :initial)

  for index, cove in puzzle.bay.coves key index {
    slim = @slim_places[index].point()
    (whole, initial) = (@whole_places[index].point(), @initial_places[index].point())
    <button
      class="plain tag"
      class.ruled-out={game.notes.is_ruled_out(index)}
      class.night={night.has_fallen}
      class.nursery={night.has_fallen and index == puzzle.bay.nursery}
      aria-label={cove.name}
      aria-pressed={(if night.has_fallen { night.compared } else { aiming.cove }) == index}
      style.--slim-x="{slim.x}"
      style.--slim-y="{slim.y}"
      style.--whole-x="{whole.x}"
      style.--whole-y="{whole.y}"
      style.--initial-x="{initial.x}"
      style.--initial-y="{initial.y}"
      on.click={aiming.choose_cove(index)}
    >
      {cove.name.first_bytes(1)}<span>{cove.name[1..]}</span>
    </button>
  }
}

// The chart's layers, from the printed sheet up to the coves' tags.
import ../aiming
import ../float_clock
import ../game
import ../making/geography { Geography }
import ../making/puzzle { Puzzle }
import ../night
import ../placing/floats
import ../placing/labels
import ../placing/landmarks { landmark_rooms }
import ./cove_tags { CoveTags }
import ./plot_layer { PlotLayer }
import ./report_labels { ReportLabels }
import ./sheet_layer { SheetLayer }
import ./viewport { Viewport }

pub view ChartTable(puzzle: Puzzle) {
  live printed = Geography.of(puzzle)
  live is_net = game.shown_kind == :net
  live landmarks = landmark_rooms(puzzle, viewport.tag_form)
  live float_places = floats.float_places(
    game.notes.drops.map(drop => drop.spot.point()),
    viewport.enlargement,
    @landmarks + float_clock.heard.flat_map(legs => labels.dot_rooms(legs, viewport.enlargement)),
  )

  <Viewport>
    <SheetLayer printed={@printed} light={:day} is_hatched={@is_net}/>
    if night.has_fallen {
      <SheetLayer printed={@printed} light={:night} is_hatched={@is_net and aiming.can_aim}/>
    }
    <PlotLayer bay={puzzle.bay} float_places={@float_places} enlargement={viewport.enlargement}/>
    if not night.has_fallen {
      <ReportLabels
        landmarks={@landmarks}
        float_places={@float_places}
        enlargement={viewport.enlargement}
      />
    }
    <CoveTags puzzle={puzzle}/>
  </Viewport>
}

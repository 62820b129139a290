// The chart, and all that's plotted on it.
import browser
import page
import vectors { vec2 }
import extra/zoomable { Zoom, Zoomable }
import ../aiming
import ../float_clock
import ../game
import ../making/geography { Geography }
import ../making/puzzle { Puzzle }
import ../night
import ../placing/enlargement { Enlargement, full_width }
import ../placing/floats
import ../placing/framing { Span }
import ../placing/labels
import ../placing/landmarks { landmark_rooms }
import ../placing/room { Room }
import ../placing/tags { Form }
import ../rules/chart { columns, rows }
import ./cove_tags { CoveTags }
import ./plot_layer { PlotLayer }
import ./report_labels { ReportLabels }
import ./sheet_layer { SheetLayer }

// The page scrolls to keep what the keys reach this many pixels inside the window.
const window_margin = 4

pub view ChartTable(puzzle: Puzzle) {
  var zoom = Zoom.new()
  var width = full_width

  // How far the page was scrolled when it was last drawn. Tab scrolls it to where a tag lies before
  // the pan, which may be far outside the frame, and `show` undoes that.
  var scrolled = window.scroll_y

  // Coming back from another window gives a tag the focus again, which shouldn't move anything.
  var has_left_window = false

  live enlargement = Enlargement.at_width(@width * @zoom.scale)
  live printed = Geography.of(puzzle)
  live is_net = game.shown_kind == :net
  live form = Form.at_width(@width)
  live landmarks = landmark_rooms(puzzle, @form)
  live float_places = floats.float_places(
    game.notes.drops.map(drop => drop.spot.point()),
    @enlargement,
    @landmarks + float_clock.heard.flat_map(legs => labels.dot_rooms(legs, @enlargement)),
  )

  task show_whole_night {
    run while night.has_fallen
    restart on night.full_view_replays

    @zoom = Zoom.new()
    Window.scroll_into_view("chart-table")
  }

  // Pans the chart to a room, and scrolls the page too if that leaves it outside the window.
  fn show(room: Room) {
    @zoom = framing.panned_to(@zoom, room)
    table = page.rect("#chart-table") else return
    cell = table.width * @zoom.scale / F64(columns)
    top = window.scroll_y + table.y + cell * F64(rows) * (0.5 / @zoom.scale - @zoom.y)
    drawn = Span.between(top + room.from.y * cell, top + room.to.y * cell)
    shown = Span.between(@scrolled, @scrolled + window.inner_height)
    window.scroll_to(
      top: shown.from + framing.shift(shown, drawn, window_margin),
      behavior: :instant,
    )
  }

  fn show_aim() {
    aim = aiming.aim else return
    show(Room.around(aim.spot.point(), @enlargement.aim_reach()))
  }

  // A tag that's focused by a press stays under the pointer.
  fn show_tabbed_tag() {
    (some(tag), some(whole)) = (page.rect(".tag:focus-visible"), page.rect(".chart")) else return
    from = vec2(tag.x - whole.x, tag.y - whole.y)
    to = from + vec2(tag.width, tag.height)
    cell = whole.width / F64(columns)
    show(Room { from: from / cell, to: to / cell })
  }

  fn measure(element: HTMLElement) {
    ResizeObserver(_ => if element.client_width > 0 { @width = F64(element.client_width) })
      .observe(element)
    window.on_scroll(_ => @scrolled = window.scroll_y)
  }

  <div
    id="chart-table"
    class.by-night={night.has_fallen}
    class.over-deck={aiming.can_aim}
    on.mount={measure(element)}
    on.focusin={if not @has_left_window { show_tabbed_tag() }}
    on.focusout={@has_left_window = not document.has_focus()}
  >
    <Zoomable label="Chart" class="frame" zoom={edit @zoom}>
      // A click that's counted as none came from a key.
      <div class="chart" role="presentation" on.click={if event.click_count == 0 { show_aim() }}>
        <SheetLayer printed={@printed} light={:day} is_hatched={@is_net}/>
        if night.has_fallen {
          <SheetLayer printed={@printed} light={:night} is_hatched={@is_net and aiming.can_aim}/>
        }
        <PlotLayer
          bay={puzzle.bay}
          float_places={@float_places}
          enlargement={@enlargement}
          on.nudge={show_aim()}
        />
        if not night.has_fallen {
          <ReportLabels
            landmarks={@landmarks}
            float_places={@float_places}
            enlargement={@enlargement}
          />
        }
        <CoveTags puzzle={puzzle}/>
      </div>
    </Zoomable>
  </div>
}

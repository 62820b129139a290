// The frame round the chart: how large the chart is drawn, and which part of it is in view.
import browser
import page
import vectors { vec2 }
import extra/zoomable { Zoom, Zoomable }
import ../aiming
import ../game
import ../night
import ../placing/enlargement { Enlargement, full_width }
import ../placing/framing { Span }
import ../placing/room { Room }
import ../placing/tags { Form }
import ../rules/chart { columns, rows }
import ./page_scroll

var zoom = Zoom.new()
var width = full_width

pub live enlargement = Enlargement.at_width(@width * @zoom.scale)
pub live tag_form = Form.at_width(@width)

// These are what take the chart off the page, and it comes back whole.
task reset_for_new_chart {
  restart on game.bay_number, game.is_other_bay

  @zoom = Zoom.new()
}

// Pans the chart to a room, and scrolls the page too if that leaves it outside the window.
fn show(room: Room) {
  @zoom = framing.panned_to(@zoom, room)
  frame = page.rect("#viewport") else return
  cell = frame.width * @zoom.scale / F64(columns)
  top = window.scroll_y + frame.y + cell * F64(rows) * (0.5 / @zoom.scale - @zoom.y)
  page_scroll.show(Span.between(top + room.from.y * cell, top + room.to.y * cell))
}

pub fn show_aim() {
  aim = aiming.aim else return
  show(Room.around(aim.spot.point(), @enlargement.aim_reach()))
}

// A pointer's click moves nothing. One that's counted as none came from a key or a screen reader.
pub fn show_aim_if_by_key(click: PointerEvent) {
  if click.click_count == 0 { show_aim() }
}

// A tag that's focused by a press stays under the pointer.
fn show_tabbed_tag() {
  (some(tag), some(whole)) = (page.rect(".tag:focus-visible"), page.rect(".chart")) else return
  from = vec2(tag.x - whole.x, tag.y - whole.y)
  to = from + vec2(tag.width, tag.height)
  cell = whole.width / F64(columns)
  show(Room { from: from / cell, to: to / cell })
}

fn measure(element: HTMLElement) {
  ResizeObserver(_ => if element.client_width > 0 { @width = F64(element.client_width) })
    .observe(element)
}

pub view Viewport(children: view()) {
  // Coming back from another window gives a tag the focus again, which shouldn't move anything.
  var has_left_window = false

  task show_whole_night {
    run while night.has_fallen
    restart on night.full_view_replays

    @zoom = Zoom.new()
    Window.scroll_into_view("viewport")
  }

  <div
    id="viewport"
    class.by-night={night.has_fallen}
    class.over-deck={aiming.can_aim}
    on.mount={
      measure(element)
      page_scroll.watch()
    }
    on.focusin={if not @has_left_window { show_tabbed_tag() }}
    on.focusout={@has_left_window = not document.has_focus()}
  >
    <Zoomable label="Chart" class="frame" zoom={edit @zoom}>
      <div class="chart">children()</div>
    </Zoomable>
  </div>
}

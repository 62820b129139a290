// A press on a button may move a slider into its place, where the second half of a double click or
// tap then lands. Stet drops that half's click, but a slider acts before there is one.
import browser

const longest_gap_ms = 500.0

// Where a button was as it was pressed, and when.
data Press { box: DOMRect, time: F64 }

var latest: Press? = none

pub fn watch(root: HTMLElement) {
  root.on_click(click => @latest = press_of(click), capture: true)
}

fn press_of(click: MouseEvent) -> Press? {
  button = try (try (try click.target).as<Element>()).closest("button")
  Press { box: button.get_bounding_client_rect(), time: click.time_stamp }
}

// Whether this is the rest of a double press that began on a button. A mouse says if it's a double
// click, however slow, and a finger doesn't.
pub fn is_second_half(event: PointerEvent) -> Bool {
  first = @latest else return false
  (event.click_count > 1 or event.time_stamp - first.time < longest_gap_ms)
    and first.box.left <= event.client_x <= first.box.right
    and first.box.top <= event.client_y <= first.box.bottom
}

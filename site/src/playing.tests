// Steps that the page's tests share.
//
// They play chart 1 unless they ask for another, which is usually chart 7. Both logs have their
// clog in hours 8 to 10 of tides 4 to 6. The rules alone, with no page, give these fates for a
// float that's dropped from each cove's mark at that cove's hour. A star shows the nursery.
//
//     Chart 1        Hour  Fate                    Chart 7        Hour  Fate
//     Abbot Hole     3     adrift                  Alder Haven    5     out to sea in tide 6
//     Beacon Hole    1     tide 4, hour 4          Beacon Hole    3     adrift
//     Chapel Pool    2     tide 2, hour 4          Curlew Pool    1     tide 3, hour 4
//     Dunlin Cove    0     tide 1, hour 9          Dunlin Cove    1     tide 5, hour 11
//     Echo Cove *    3     tide 4, hour 9          Ember Cove     2     tide 7, hour 9
//     Flint Pool     0     out to sea in tide 8    Flint Haven    2     adrift
//     Garnet Haven   4     tide 8, hour 8          Gorse Hole *   3     tide 4, hour 9
//     Hermit Cove    3     out to sea in tide 6    Hermit Haven   0     adrift
//
// On chart 7, Gorse Hole's mark is at (35.432, 53.443), Alder Haven's is at (26.447, 14.904), and
// the intake is at (73.789, 25.666).
import test_tabs { BoundingBox, BrowserTab, TestColor, becomes_true, css, open_blank_tab, wait }
import vectors { vec2 }
import ./rules/chart { Point }

pub const chart_7 = "/?bay=7"

// A window's width and height.
pub const laptop = (1366, 768)

// Opens the page, and waits for its chart. `save` is what the browser has stored already, and tabs
// share their storage unless they name different browsers.
pub fn open_bay(
  address: Str = "/",
  window: (Int, Int)? = none,
  has_touch: Bool = false,
  save: Str? = none,
  browser: Str = "tab",
) -> BrowserTab {
  tab = open_blank_tab(browser: browser)
  if has_touch { tab.add_touch_screen() }
  if window is some((width, height)) { tab.resize(width, height) }
  if save is not none { store_save(tab, save) }
  tab.visit(address)
  tab.set_frame_rate(5)
  wait_for_chart(tab)
  tab
}

pub fn open_net_survey() -> BrowserTab {
  tab = open_bay(chart_7)
  tab.click("Net survey")
  tab
}

pub fn reload(tab: BrowserTab) {
  tab.reload()
  wait_for_chart(tab)
}

pub fn visit(tab: BrowserTab, address: Str) {
  tab.visit(address)
  wait_for_chart(tab)
}

// Follows a link to another chart.
pub fn turn_to(tab: BrowserTab, link: Str) {
  tab.click(link)
  wait_for_chart(tab)
}

pub fn wait_for_chart(tab: BrowserTab) {
  expect becomes_true(10s, () => tab.is_visible(css(".chart")))
}

// Turns the chart's cells into the window's pixels. It has the chart's top left corner and the
// width of a cell, as they were when it was made.
pub data Ruler { corner: Point, cell: F64 }

// `layer` is the chart, or one of its canvases.
pub fn ruler_on(tab: BrowserTab, layer: Str) -> Ruler {
  box = tab.bounding_box(css(layer))
  Ruler { corner: vec2(box.x, box.y), cell: box.width / 96.0 }
}

pub fn Ruler.in_window(self, point: Point) -> Point { @corner + point * @cell }

// The square that reaches this many cells each way from its middle.
pub fn Ruler.square(self, middle: Point, reach: F64) -> BoundingBox {
  (from, side) = (@in_window(middle - reach), 2.0 * reach * @cell)
  BoundingBox { x: from.x, y: from.y, width: side, height: side }
}

// In these steps, places are in the chart's cells.
pub fn click_chart(tab: BrowserTab, x: F64, y: F64) {
  point_at_chart(tab, vec2(x, y))
  tab.pointer_down()
  tab.pointer_up()
}

pub fn drag_chart(tab: BrowserTab, from: Point, to: Point) {
  point_at_chart(tab, from)
  tab.pointer_down()
  point_at_chart(tab, to)
  tab.pointer_up()
}

fn point_at_chart(tab: BrowserTab, point: Point) {
  cell = ruler_on(tab, ".plot").cell
  tab.point_at(css(".plot"), point.x * cell, point.y * cell)
}

pub fn color_at(tab: BrowserTab, canvas: Str, x: F64, y: F64) -> TestColor {
  colors_at(tab, canvas, [vec2(x, y)])[0]
}

pub fn colors_at(tab: BrowserTab, canvas: Str, points: [Point]) -> List<TestColor> {
  cell = ruler_on(tab, canvas).cell
  points.map(point => tab.color_at(css(canvas), point.x * cell, point.y * cell))
}

// The middle of an hour's cell on the intake's log, in the log's own units.
pub fn log_middle(tide: Int, hour: Int) -> Point {
  vec2(51.0 + 22.0 * F64(hour), 26.5 + 17.0 * F64(tide - 1))
}

// The `part` of the log, such as ".arrival", that's in an hour's cell.
pub fn on_log(part: Str, tide: Int, hour: Int) -> Text {
  middle = log_middle(tide, hour)
  css("g[transform='translate({middle.x} {middle.y})'] {part}")
}

// Presses Tab until the target has the focus, as someone with no mouse would.
pub fn tab_to(tab: BrowserTab, target: Str) {
  for _ in 0..80 {
    if tab.is_focused(target) { break }
    tab.press("tab")
  }

  expect tab.is_focused(target)
}

pub fn stock(tab: BrowserTab) -> Text { tab.texts(css(".stock")).join("") }

pub fn total(tab: BrowserTab) -> Text { tab.texts(css(".total")).join("") }

pub fn advice(tab: BrowserTab) -> Text { tab.texts(css(".advice")).join("") }

pub fn night_clock(tab: BrowserTab) -> Text { tab.texts(css(".clock")).join("") }

// How many times wider the chart is than its frame, so 1 when all of it is in view.
pub fn zoom_of(tab: BrowserTab) -> F64 {
  (
    tab.bounding_box(css(".chart")).width / tab.bounding_box(css(".zoomable-frame")).width * 100.0
  ).round() / 100.0
}

// The wait is for the chart to finish gliding.
pub fn zoom_in(tab: BrowserTab, times: Int) {
  for _ in 0..times { tab.click("Zoom in") }
  wait(1s)
}

// What each toast says, without its button to close it. The newest is first.
pub fn toasts(tab: BrowserTab) -> List<Text> {
  tab.texts(css(".toast")).map(toast => toast.replace(" ×", ""))
}

pub fn newest_toast(tab: BrowserTab) -> Text { toasts(tab).first() else panic("there's no toast") }

pub fn stored_save(tab: BrowserTab) -> Text? { tab.stored(:local, "career") }

// Replaces the save as another tab would, or removes it if that's none.
pub fn store_save(tab: BrowserTab, save: Str?, is_heard: Bool = true) {
  tab.store(:local, "career", save, is_heard: is_heard)
}

pub fn drop_in(tab: BrowserTab, cove: Str) {
  tab.click(cove)
  tab.click("Drop float")
}

pub fn drop_at(tab: BrowserTab, x: F64, y: F64, hour: Int) {
  click_chart(tab, x, y)
  tab.type("Hour of the drop", "{hour}")
  tab.click("Drop float")
}

pub fn shown_kind(tab: BrowserTab) -> Text { tab.texts(css(".kinds [aria-pressed=true]")).join("") }

pub fn can_switch(tab: BrowserTab) -> Bool {
  tab.is_enabled("Cove survey") or tab.is_enabled("Net survey")
}

pub fn name_cove(tab: BrowserTab, cove: Str) {
  tab.click(cove)
  tab.click("This is the nursery")
  tab.click("Name it")
}

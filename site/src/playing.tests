// Steps that the page's tests share.
//
// They play chart 1 unless they ask for another, which is usually chart 7. Both logs have their
// clog in hours 8 to 10 of tides 4 to 6. The rules alone, with no page, give these fates for a
// float that's dropped from each cove's mark at that cove's hour. A star shows the nursery.
//
//     Chart 1        Hour  Fate                    Chart 7        Hour  Fate
//     Abbot Hole     3     adrift                  Alder Haven    5     out to sea in tide 6
//     Beacon Hole    1     tide 4, hour 4          Beacon Hole    3     adrift
//     Chapel Pool    2     tide 2, hour 4          Curlew Pool    1     tide 3, hour 4
//     Dunlin Cove    0     tide 1, hour 9          Dunlin Cove    1     tide 5, hour 11
//     Echo Cove *    3     tide 4, hour 9          Ember Cove     2     tide 7, hour 9
//     Flint Pool     0     out to sea in tide 8    Flint Haven    2     adrift
//     Garnet Haven   4     tide 8, hour 8          Gorse Hole *   3     tide 4, hour 9
//     Hermit Cove    3     out to sea in tide 6    Hermit Haven   0     adrift
//
// On chart 7, Gorse Hole's mark is at (35.432, 53.443), Alder Haven's is at (26.447, 14.904), and
// the intake is at (73.789, 25.666).
import test_tabs { BrowserTab, TestColor, becomes_true, css, open_blank_tab }
import ./rules/chart { Point }

pub const chart_7 = "/?bay=7"

// A window's width and height.
pub const laptop = (1366, 768)

// Opens the page, and waits for its chart. `save` is what the browser has stored already, and tabs
// share their storage unless they name different browsers.
pub fn open_bay(
  address: Str = "/",
  window: (Int, Int)? = none,
  has_touch: Bool = false,
  save: Str? = none,
  browser: Str = "tab",
) -> BrowserTab {
  tab = open_blank_tab(browser: browser)
  if has_touch { tab.add_touch_screen() }
  if window is some((width, height)) { tab.resize(width, height) }
  if save is not none { store_save(tab, save) }
  tab.visit(address)
  tab.set_frame_rate(5)
  wait_for_chart(tab)
  tab
}

pub fn open_net_survey() -> BrowserTab {
  tab = open_bay(chart_7)
  tab.click("Net survey")
  tab
}

pub fn reload(tab: BrowserTab) {
  tab.reload()
  wait_for_chart(tab)
}

pub fn visit(tab: BrowserTab, address: Str) {
  tab.visit(address)
  wait_for_chart(tab)
}

// Follows a link to another chart.
pub fn turn_to(tab: BrowserTab, link: Str) {
  tab.click(link)
  wait_for_chart(tab)
}

pub fn wait_for_chart(tab: BrowserTab) {
  expect becomes_true(10s, () => tab.is_visible(css(".chart")))
}

// `x` and `y` are in the chart's cells.
pub fn click_chart(tab: BrowserTab, x: F64, y: F64) {
  scale = tab.bounding_box(css(".plot")).width / 96.0
  tab.point_at(css(".plot"), x * scale, y * scale)
  tab.pointer_down()
  tab.pointer_up()
}

pub fn color_at(tab: BrowserTab, canvas: Str, x: F64, y: F64) -> TestColor {
  scale = tab.bounding_box(css(canvas)).width / 96.0
  tab.color_at(css(canvas), x * scale, y * scale)
}

pub fn colors_at(tab: BrowserTab, canvas: Str, points: [Point]) -> List<TestColor> {
  scale = tab.bounding_box(css(canvas)).width / 96.0
  points.map(point => tab.color_at(css(canvas), point.x * scale, point.y * scale))
}

// Presses Tab until the target has the focus, as someone with no mouse would.
pub fn tab_to(tab: BrowserTab, target: Str) {
  for _ in 0..80 {
    if tab.is_focused(target) { break }
    tab.press("tab")
  }

  expect tab.is_focused(target)
}

pub fn stock(tab: BrowserTab) -> Text { tab.texts(css(".stock")).join("") }

pub fn total(tab: BrowserTab) -> Text { tab.texts(css(".total")).join("") }

// What each toast says, without its button to close it. The newest is first.
pub fn toasts(tab: BrowserTab) -> List<Text> {
  tab.texts(css(".toast")).map(toast => toast.replace(" ×", ""))
}

pub fn newest_toast(tab: BrowserTab) -> Text { toasts(tab).first() else panic("there's no toast") }

pub fn stored_save(tab: BrowserTab) -> Text? { tab.stored(:local, "career") }

// Replaces the save as another tab would, or removes it if that's none.
pub fn store_save(tab: BrowserTab, save: Str?, is_heard: Bool = true) {
  tab.store(:local, "career", save, is_heard: is_heard)
}

pub fn drop_in(tab: BrowserTab, cove: Str) {
  tab.click(cove)
  tab.click("Drop float")
}

pub fn drop_at(tab: BrowserTab, x: F64, y: F64, hour: Int) {
  click_chart(tab, x, y)
  tab.type("Hour of the drop", "{hour}")
  tab.click("Drop float")
}

pub fn shown_kind(tab: BrowserTab) -> Text { tab.texts(css(".kinds [aria-pressed=true]")).join("") }

pub fn can_switch(tab: BrowserTab) -> Bool {
  tab.is_enabled("Cove survey") or tab.is_enabled("Net survey")
}

pub fn name_cove(tab: BrowserTab, cove: Str) {
  tab.click(cove)
  tab.click("This is the nursery")
  tab.click("Name it")
}

// Steps that the page's tests share.
//
// Most of them play chart 1, whose log has its clog in hours 8 to 10 of tides 4 to 6. The rules
// alone, with no page, give these fates for a float from each cove's mark:
//
//     Abbot Hole    adrift            Echo Cove     tide 4, hour 9 (the nursery)
//     Beacon Hole   tide 4, hour 4    Flint Pool    out to sea in tide 8
//     Chapel Pool   tide 2, hour 4    Garnet Haven  tide 8, hour 8
//     Dunlin Cove   tide 1, hour 9    Hermit Cove   out to sea in tide 6
import test_tabs { BrowserTab, TestColor, becomes_true, css, open_blank_tab, open_tab }
import ./rules/chart { Point }

pub fn open_bay(address: Str = "/") -> BrowserTab {
  tab = open_tab(address)
  tab.set_frame_rate(5)
  wait_for_chart(tab)
  tab
}

// Chart 7's nursery is Gorse Hole, whose mark is at (35.432, 53.443).
pub fn open_net_survey(address: Str = "/?bay=7") -> BrowserTab {
  tab = open_bay(address)
  tab.click("Net survey")
  tab
}

// Opens chart 7 in a window of this size, on a device that has a touch screen or a mouse.
pub fn open_sized(width: Int, height: Int, has_touch: Bool = false) -> BrowserTab {
  tab = open_blank_tab()
  if has_touch { tab.add_touch_screen() }
  tab.resize(width, height)
  tab.visit("/?bay=7")
  tab.set_frame_rate(5)
  wait_for_chart(tab)
  tab
}

// Opens the page in a browser that already has this save.
pub fn open_saved(save: Str, address: Str) -> BrowserTab {
  tab = open_blank_tab()
  tab.store(:local, "career", save)
  tab.visit(address)
  tab.set_frame_rate(5)
  wait_for_chart(tab)
  tab
}

pub fn reload(tab: BrowserTab) {
  tab.reload()
  wait_for_chart(tab)
}

pub fn wait_for_chart(tab: BrowserTab) {
  expect becomes_true(10s, () => tab.is_visible(css(".chart")))
}

// `x` and `y` are in the chart's cells.
pub fn click_chart(tab: BrowserTab, x: F64, y: F64) {
  scale = tab.bounding_box(css(".plot")).width / 96.0
  tab.point_at(css(".plot"), x * scale, y * scale)
  tab.pointer_down()
  tab.pointer_up()
}

pub fn color_at(tab: BrowserTab, canvas: Str, x: F64, y: F64) -> TestColor {
  scale = tab.bounding_box(css(canvas)).width / 96.0
  tab.color_at(css(canvas), x * scale, y * scale)
}

pub fn colors_at(tab: BrowserTab, canvas: Str, points: [Point]) -> List<TestColor> {
  scale = tab.bounding_box(css(canvas)).width / 96.0
  points.map(point => tab.color_at(css(canvas), point.x * scale, point.y * scale))
}

// Presses Tab until the target has the focus, as someone with no mouse would.
pub fn tab_to(tab: BrowserTab, target: Str) {
  for _ in 0..80 {
    if tab.is_focused(target) { break }
    tab.press("tab")
  }

  expect tab.is_focused(target)
}

pub fn stock(tab: BrowserTab) -> Text { tab.texts(css(".stock")).join("") }

pub fn total(tab: BrowserTab) -> Text { tab.texts(css(".total")).join("") }

pub fn drop_in(tab: BrowserTab, cove: Str) {
  tab.click(cove)
  tab.click("Drop float")
}

pub fn drop_at(tab: BrowserTab, x: F64, y: F64, hour: Int) {
  click_chart(tab, x, y)
  tab.type("Hour of the drop", "{hour}")
  tab.click("Drop float")
}

pub fn shown_kind(tab: BrowserTab) -> Text { tab.texts(css(".kinds [aria-pressed=true]")).join("") }

pub fn can_switch(tab: BrowserTab) -> Bool {
  tab.is_enabled("Cove survey") or tab.is_enabled("Net survey")
}

pub fn name_cove(tab: BrowserTab, cove: Str) {
  tab.click(cove)
  tab.click("This is the nursery")
  tab.click("Name it")
}

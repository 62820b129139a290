import test_tabs { BoundingBox, BrowserTab, css, wait }
import vectors { vec2 }
import ./making/puzzle
import ./playing {
  advice, chart_7, click_chart, drag_chart, drop_in, laptop, name_cove, open_bay, open_net_survey,
  ruler_on, stock, stored_save, zoom_in,
}
import ./rules/chart { Point, Spot }

with test_tabs

test "a float can be aimed, timed and dropped by keys, and the aim stops at the shore" {
  set_time_limit(120s)
  tab = open_bay()
  tab.press_in(css(".plot"), "enter")
  expect stock(tab) == "5 floats left"

  tab.click("Garnet Haven")
  tab.focus(css(".plot"))
  for key in ["up", "up", "up", "up", "up", "]", "]", "[", "enter", "enter"] { tab.press(key) }
  expect tab.texts(css(".from")) == ["Open water, hour 5"] and stock(tab) == "4 floats left"
}

test "the hour's keys go round from 0 to 11, and back" {
  set_time_limit(120s)
  tab = open_bay(chart_7, window: laptop)
  click_chart(tab, 35.4, 51.0)
  tab.type("Hour of the drop", "0")
  for (key, hour) in [("[", "11"), ("]", "0")] {
    tab.press_in(css(".plot"), key)
    expect tab.value("Hour of the drop") == hour
  }
}

test "the arrows cross the intake's ring, though Enter drops nothing inside it" {
  set_time_limit(120s)
  tab = open_bay()
  tab.focus(css(".plot"))
  for key in ["up", "enter"] { tab.press(key) }
  expect stock(tab) == "5 floats left"

  for key in ["up", "down", "down", "enter", "up", "up", "enter"] { tab.press(key) }
  expect stock(tab) == "4 floats left"
}

test "the arrows cross closed water, though Enter drops nothing in it" {
  set_time_limit(120s)
  tab = open_net_survey()
  click_chart(tab, 35.4, 44.5)
  tab.focus(css(".plot"))
  for _ in 0..6 {
    for key in ["down", "enter"] { tab.press(key) }
    expect stock(tab) == "5 floats left" and advice(tab).contains("The coves are closed")
  }

  for _ in 0..5 { tab.press("up") }
  expect advice(tab).contains("The coves are closed")
  for key in ["up", "enter"] { tab.press(key) }
  expect stock(tab) == "4 floats left"
}

test "Tab reaches every tip, every float and every cove, by day and by night" {
  set_time_limit(180s)
  tab = open_bay()
  drop_in(tab, "Echo Cove")
  if each(false, true) { name_cove(tab, "Flint Pool") }

  pointable = ":is([data-tip], .floats li, .tag)"
  tab.focus("Next chart")
  var reached = 0
  for _ in 0..100 {
    tab.press("tab")
    if tab.is_focused("Next chart") { break }
    reached += tab.count(css("{pointable}:focus"))
  }

  expect reached == tab.count(css(pointable))
}

// The wait is for the chart to finish gliding.
fn press_and_wait(tab: BrowserTab, key: Str) {
  tab.press(key)
  wait(400ms)
}

// Where a point of the chart is drawn.
fn box_at(tab: BrowserTab, point: Point) -> BoundingBox {
  ruler_on(tab, ".plot").square(point, 0.0)
}

// To within a pixel, all of the box is in the frame and in a window this high, and its middle isn't
// under a zoom button. A box that's wider than the frame has only to fill it.
fn is_in_view(tab: BrowserTab, box: BoundingBox, window_height: Int) -> Bool {
  frame = tab.bounding_box(css(".zoomable-frame"))
  across = min(box.x + box.width, frame.x + frame.width) - max(box.x, frame.x)
  (top, bottom) = (max(frame.y, 0.0), min(frame.y + frame.height, F64(window_height)))
  (x, y) = (box.x + box.width / 2.0, box.y + box.height / 2.0)
  middle = BoundingBox { x, y, width: 1.0, height: 1.0 }
  across > min(box.width, frame.width) - 1.0
    and min(box.y + box.height, bottom) - max(box.y, top) > min(box.height, bottom - top) - 1.0
    and not tab.bounding_boxes(css(".frame button:not(.tag)"))
      .any(button => button.overlaps(middle))
}

test "a zoomed chart pans to show the keys' aim, and each tag that Tab reaches" {
  set_time_limit(180s)
  bay = puzzle.find(7).bay
  tab = open_bay(chart_7, window: laptop)
  zoom_in(tab, 2)
  width = tab.bounding_box(css(".plot")).width
  tab.focus(css(".plot"))
  for step in 1..=3 {
    press_and_wait(tab, "down")
    aim = bay.waters.intake.point() + vec2(0.0, 1.5 * F64(step))
    expect is_in_view(tab, box_at(tab, aim), 768)
    expect (tab.bounding_box(css(".plot")).width - width).abs() < 0.01
  }

  tab.press("enter")
  expect stock(tab) == "4 floats left"
  saved = stored_save(tab) else panic("nothing was saved")
  expect saved.contains(`{"x":73789,"y":30166}`)

  for cove in bay.coves {
    press_and_wait(tab, "tab")
    expect tab.is_focused(cove.name) and is_in_view(tab, tab.bounding_box(cove.name), 768)
  }

  press_and_wait(tab, "enter")
  expect advice(tab).contains("Hermit Haven empties at hour")
  expect is_in_view(tab, box_at(tab, bay.coves[7].mark.point()), 768)
}

test "what the keys reach is in view, at any zoom, in any window, by day or night" {
  set_time_limit(300s)
  (width, height, zooms, is_night) = each(
    (1366, 768, 1, true),
    (1366, 768, 3, false),
    (700, 900, 3, true),
    (390, 844, 2, false),
    (844, 390, 0, false),
    (844, 390, 2, false),
  )
  bay = puzzle.find(7).bay
  tab = open_bay(chart_7, window: (width, height))
  if is_night { name_cove(tab, "Ember Cove") }
  zoom_in(tab, zooms)
  zoomed = tab.bounding_box(css(".plot")).width
  tab.focus(css(".plot"))
  frame = tab.bounding_box(css(".zoomable-frame"))
  for cove in bay.coves {
    press_and_wait(tab, "tab")
    expect tab.is_focused(cove.name) and is_in_view(tab, tab.bounding_box(cove.name), height)

    // The page has no need to scroll, if all of the frame is in the window.
    if frame.y >= 0.0 and frame.y + frame.height <= F64(height) {
      expect tab.bounding_box(css(".zoomable-frame")) == frame
    }

    press_and_wait(tab, "enter")
    expect is_in_view(tab, box_at(tab, cove.mark.point()), height)
  }

  for _ in bay.coves { tab.press("shift+tab") }
  var aim = bay.coves[7].mark
  for (key, heading) in [
    ("down", vec2(0.0, 1.5)),
    ("up", vec2(0.0, -1.5)),
    ("right", vec2(1.5, 0.0)),
    ("left", vec2(-1.5, 0.0)),
  ] {
    for _ in 0..9 {
      press_and_wait(tab, key)
      next = Spot.near(aim.point() + heading)
      if bay.waters.chart.is_water(next) { aim = next }
      expect is_in_view(tab, box_at(tab, aim.point()), height)
    }
  }

  expect (tab.bounding_box(css(".plot")).width - zoomed).abs() < 0.01
}

test "the chart stays still for an aim that's well in view, a click, or a drop after a pan" {
  set_time_limit(180s)
  tab = open_bay(chart_7, window: laptop)
  zoom_in(tab, 1)
  start = tab.bounding_box(css(".plot"))
  click_chart(tab, 48.0, 30.0)
  for key in ["down", "right", "up", "left"] { press_and_wait(tab, key) }
  click_chart(tab, 70.0, 34.0)
  wait(1s)
  expect tab.bounding_box(css(".plot")) == start

  // This leaves the aim out of view, and Gorse Hole's tag at the frame's very edge.
  drag_chart(tab, vec2(48.0, 45.0), vec2(68.0, 31.0))
  wait(1s)
  panned = tab.bounding_box(css(".plot"))
  expect not is_in_view(tab, box_at(tab, vec2(70.0, 34.0)), 768)
  for key in ["]", "enter"] { tab.press_in(css(".plot"), key) }
  tab.click("Gorse Hole")
  wait(1s)
  expect tab.texts(css(".from")) == ["Open water, hour 1"] and tab.is_visible("Is it Gorse Hole?")
  expect tab.bounding_box(css(".plot")) == panned
}

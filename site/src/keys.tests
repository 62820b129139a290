import test_tabs { css }
import ./playing { click_chart, drop_in, name_cove, open_bay, open_net_survey, stock }

with test_tabs

test "a float can be aimed, timed and dropped by keys, and the aim stops at the shore" {
  set_time_limit(120s)
  tab = open_bay()
  tab.press_in(css(".plot"), "enter")
  expect stock(tab) == "5 floats left"

  tab.click("Garnet Haven")
  tab.focus(css(".plot"))
  for key in ["up", "up", "up", "up", "up", "]", "]", "[", "enter", "enter"] { tab.press(key) }
  expect tab.texts(css(".from")) == ["Open water, hour 5"] and stock(tab) == "4 floats left"
}

test "the arrows cross the intake's ring, though Enter drops nothing inside it" {
  set_time_limit(120s)
  tab = open_bay()
  tab.focus(css(".plot"))
  for key in ["up", "enter"] { tab.press(key) }
  expect stock(tab) == "5 floats left"

  for key in ["up", "down", "down", "enter", "up", "up", "enter"] { tab.press(key) }
  expect stock(tab) == "4 floats left"
}

test "the arrows cross closed water, though Enter drops nothing in it" {
  set_time_limit(120s)
  tab = open_net_survey()
  click_chart(tab, 35.4, 44.5)
  tab.focus(css(".plot"))
  for _ in 0..6 {
    for key in ["down", "enter"] { tab.press(key) }
    expect stock(tab) == "5 floats left" and tab.has_text(css(".advice"), "The coves are closed")
  }

  for _ in 0..5 { tab.press("up") }
  expect tab.has_text(css(".advice"), "The coves are closed")
  for key in ["up", "enter"] { tab.press(key) }
  expect stock(tab) == "4 floats left"
}

test "Tab reaches every tip, every float and every cove, by day and by night" {
  set_time_limit(180s)
  tab = open_bay()
  drop_in(tab, "Echo Cove")
  if each(false, true) { name_cove(tab, "Flint Pool") }

  pointable = ":is([data-tip], .floats li, .tag)"
  tab.focus("Next chart")
  var reached = 0
  for _ in 0..100 {
    tab.press("tab")
    if tab.is_focused("Next chart") { break }
    reached += tab.count(css("{pointable}:focus"))
  }

  expect reached == tab.count(css(pointable))
}

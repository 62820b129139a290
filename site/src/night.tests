// The night's clock, on chart 7.
import test_tabs { BrowserTab, wait }
import ./playing { chart_7, laptop, name_cove, night_clock, open_bay, zoom_in, zoom_of }

with test_tabs

// It's a little over, so that rounding can't leave the clock just short of the hour.
const a_second = 1010ms

test "the night plays four hours a second until the clog is over, and then twelve" {
  set_time_limit(120s)
  tab = open_bay(chart_7, window: laptop)
  name_cove(tab, "Ember Cove")
  for (tick, from, to) in [
    (360, "Tide 6, hour 0, high water", "Tide 6, hour 4, late ebb"),
    (432, "Tide 7, hour 0, high water", "Tide 8, hour 0, high water"),
  ] {
    tab.type("Time", "{tick}")
    expect night_clock(tab) == from
    tab.click("Play")
    wait(a_second)
    expect night_clock(tab) == to
  }
}

test "choosing a cove replays the night at the same zoom, and a drop replays it in full view" {
  set_time_limit(180s)
  tab = open_bay(chart_7, window: laptop)
  name_cove(tab, "Ember Cove")
  wait(a_second)
  tab.click("Pause")
  zoom_in(tab, 1)
  expect night_clock(tab) == "Tide 1, hour 4, late ebb"

  tab.press_in("Flint Haven", "enter")
  expect night_clock(tab) == "Tide 1, hour 0, high water" and tab.is_visible("Pause")
  expect tab.is_visible("The amber jellyfish are the trial release from Flint Haven.")
  wait(a_second)
  expect night_clock(tab) == "Tide 1, hour 4, late ebb" and zoom_of(tab) == 2.0

  tab.click("Drop float")
  expect night_clock(tab) == "Tide 1, hour 0, high water" and tab.is_visible("Pause")
  expect zoom_of(tab) == 1.0
}

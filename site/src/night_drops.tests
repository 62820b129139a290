// Drops at night, on chart 7.
import test_tabs { BrowserTab, css, wait }
import ./making/puzzle
import ./playing {
  advice, chart_7, click_chart, color_at, drop_at, drop_in, name_cove, newest_toast, night_clock,
  on_log, open_bay, open_net_survey, reload, stock, store_save, stored_save, tab_to, toasts, total,
}

with test_tabs

// Opens chart 7, drops from each of these marks, and names the last.
fn night_after(coves: [Str]) -> BrowserTab {
  tab = open_bay(chart_7)
  for cove in coves { drop_in(tab, cove) }
  name_cove(tab, coves[coves.size - 1])
  tab
}

test "a drop from the nursery's mark at night plays from the start, fits the log and is saved" {
  set_time_limit(180s)
  tab = night_after(["Ember Cove"])
  expect tab.is_disabled("Drop float") and advice(tab).contains("It costs no stars")
  tab.click("Gorse Hole")
  expect tab.value("Hour of the drop") == "3"
  tab.type("Time", "300")
  sight = color_at(tab, ".plot", 35.432 + 1.9, 53.443)
  expect (sight.r, sight.g, sight.b) == (0xff, 0xd1, 0x66)

  tab.click("Drop float")
  expect night_clock(tab) == "Tide 1, hour 0, high water" and tab.is_visible("Pause")
  expect tab.texts(css(".news"))[1] == "Drifting, tide 1…"
  wait(4s)
  expect night_clock(tab).starts_with("Tide 2")
  for _ in 0..2 {
    expect tab.texts(css(".from")) == ["Ember Cove, hour 2", "Gorse Hole, hour 3"]
    expect tab.texts(css(".news"))[1] == "Intake in tide 4, hour 9"
    expect tab.texts(css(".timing"))[1] == "Fits the log" and stock(tab) == "3 floats left"
    expect tab.texts(on_log(".arrival", tide: 4, hour: 9)) == ["2"]
    expect tab.is_visible("It was Gorse Hole")
    reload(tab)
  }

  // It went in at tick 18, and the second float is blue.
  bay = puzzle.find(7).bay
  track = bay.float_track(bay.coves[6].release()) else panic("it's on land")
  tab.type("Time", "100")
  point = track.path[100 - 18].point()
  color = color_at(tab, ".plot", point.x + 0.7, point.y)
  expect (color.r, color.g, color.b) == (0x1f, 0x66, 0xd0)
}

test "at night a net survey's coves are still closed, and a float still has its hauls" {
  set_time_limit(180s)
  tab = open_net_survey()
  drop_at(tab, 58.0, 46.0, 0)
  name_cove(tab, "Flint Haven")
  tab.click("Alder Haven")
  expect tab.is_visible("The amber jellyfish are the trial release from Alder Haven.")
  expect tab.is_disabled("Drop float")

  tab.type("Time", "300")
  drop_at(tab, 35.4, 46.0, 0)
  expect newest_toast(tab).contains("The coves are closed") and stock(tab) == "4 floats left"
  expect tab.value("Time") == "300"

  drop_at(tab, 48.0, 30.0, 6)
  expect tab.texts(css("li:nth-child(2) .hauls")) == []
  wait(3s)
  expect tab.texts(css("li:nth-child(2) .hauls")) == ["Hauls: tide 3"]
  expect tab.texts(css(".news"))[1] == "Intake in tide 2, hour 9" and stock(tab) == "3 floats left"
}

test "the keys drop floats at night until none is left, and then nothing offers a drop" {
  set_time_limit(240s)
  tab = night_after(["Curlew Pool"])
  drop_at(tab, 73.8, 25.7, 0)
  expect newest_toast(tab).contains("would catch it at once") and stock(tab) == "4 floats left"

  tab_to(tab, css(".plot"))
  for key in ["left", "left", "left", "]", "enter", "enter"] { tab.press(key) }
  expect stock(tab) == "3 floats left" and tab.texts(css(".from"))[1] == "Open water, hour 1"
  for _ in 0..3 {
    for key in ["down", "down", "enter"] { tab.press(key) }
  }

  expect tab.count(css(".deck, .spares")) == 0 and tab.count(css(".news")) == 5
  saved = stored_save(tab)
  tab.click("Alder Haven")
  tab.type("Time", "300")
  click_chart(tab, 35.432, 53.443)
  for key in ["down", "down", "enter"] { tab.press_in(css(".plot"), key) }
  expect tab.is_visible("The amber jellyfish are the trial release from Alder Haven.")
  expect tab.value("Time") == "300" and stored_save(tab) == saved
  expect not toasts(tab).any(toast => toast.contains("All your floats"))
  expect color_at(tab, ".plot", 26.447 + 1.9, 14.904).r < 0xff
}

test "of two tabs that aim the last float at night, only one drops it" {
  set_time_limit(240s)
  one = night_after(["Alder Haven", "Beacon Hole", "Curlew Pool", "Dunlin Cove"])
  one.click("Gorse Hole")
  before = stored_save(one)

  // A test can't hold a tab's news back, so the other has a storage of its own, and is handed the
  // save without being told.
  other = open_bay(chart_7, save: before, browser: "other")
  other.click("Ember Cove")
  one.click("Drop float")
  after = stored_save(one)
  store_save(other, after, is_heard: false)
  expect stock(other) == "1 float left"

  other.click("Drop float")
  expect newest_toast(other).contains("All your floats are out.")
  expect not newest_toast(other).contains("name a cove") and stored_save(other) == after
  for tab in [one, other] {
    expect tab.count(css(".deck")) == 0
      and tab.texts(css(".from")) == [
        "Alder Haven, hour 5",
        "Beacon Hole, hour 3",
        "Curlew Pool, hour 1",
        "Dunlin Cove, hour 1",
        "Gorse Hole, hour 3",
      ]
  }
}

test "night drops change neither the stars nor the verdict" {
  set_time_limit(240s)
  tab = open_bay(chart_7)
  if each(true, false) { drop_in(tab, "Ember Cove") }
  name_cove(tab, "Gorse Hole")
  verdict = tab.texts(css(".verdict"))
  for _ in 0..4 { drop_in(tab, "Alder Haven") }
  reload(tab)
  expect tab.texts(css(".verdict")) == verdict and tab.count(css(".won")) == 3 and total(tab) == "3"
}

test "floats are told of alike, whether they're dropped by day or by night" {
  set_time_limit(240s)
  tab = if each(true, false) { open_net_survey() } else { open_bay(chart_7) }
  var told = List<List<Text>>()
  for is_night in [false, true] {
    store_save(tab, none)
    drop_at(tab, 58.0, 46.0, 0)
    if is_night { name_cove(tab, "Flint Haven") }

    // The keys aim exactly, where a click is good only to a pixel.
    for steps in [3, 6, 9] {
      for _ in 0..steps { tab.press_in(css(".plot"), "down") }
      tab.type("Hour of the drop", "{steps}")
      tab.click("Drop float")
    }

    wait(8s)
    told.push(tab.texts(css(".floats li, .arrival")))
  }

  expect told[0] == told[1] and stock(tab) == "1 float left"
}

test "at night a click on a mark chooses its cove, as its tag does" {
  set_time_limit(120s)
  tab = night_after(["Ember Cove"])
  click_chart(tab, 27.0, 15.0)
  expect tab.is_visible("The amber jellyfish are the trial release from Alder Haven.")
  tab.click("Drop float")
  expect tab.texts(css(".from"))[1] == "Alder Haven, hour 5"
}

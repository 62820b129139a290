import test_tabs { css, wait }
import ../making/puzzle
import ../playing {
  advice, chart_7, click_chart, drop_in, laptop, newest_toast, open_bay, stock, stored_save, toasts,
}

with test_tabs

test "aiming is free, and a drop uses one float even if it's clicked twice" {
  set_time_limit(120s)
  tab = open_bay()
  expect tab.is_disabled("Drop float")
  click_chart(tab, 55.0, 24.0)
  click_chart(tab, 38.0, 38.0)
  expect stock(tab) == "5 floats left"
  tab.double_click("Drop float")
  expect stock(tab) == "4 floats left" and tab.is_disabled("Drop float")
}

test "a click on land says so, and takes away the old aim" {
  set_time_limit(120s)
  tab = open_bay()
  click_chart(tab, 55.0, 24.0)
  click_chart(tab, 28.0, 30.0)
  expect newest_toast(tab) == "That's dry land. Pick a spot in the water."
  expect tab.is_disabled("Drop float") and stock(tab) == "5 floats left"
}

test "five floats can go in without waiting, and then no more" {
  set_time_limit(120s)
  tab = open_bay()
  for left in ["4 floats", "3 floats", "2 floats", "1 float", "0 floats"] {
    click_chart(tab, 55.0, 24.0)
    tab.click("Drop float")
    expect stock(tab) == "{left} left"
  }

  click_chart(tab, 55.0, 24.0)
  expect tab.is_disabled("Drop float")
}

test "the dial names the stage of the tide" {
  set_time_limit(120s)
  tab = open_bay()
  tab.type("Hour of the drop", "6")
  expect tab.texts(css(".chosen-hour")) == ["Drop at hour 6, low water"]
}

test "choosing a cove sets its hour, and another hour or a repeat gets a warning" {
  set_time_limit(120s)
  tab = open_bay()
  tab.click("Garnet Haven")
  expect tab.value("Hour of the drop") == "4"
  tab.type("Hour of the drop", "9")
  expect advice(tab).contains("Garnet Haven empties at hour 4, not hour 9")
  tab.click("Drop float")
  expect tab.texts(css(".from")) == ["Garnet Haven, hour 9"]

  tab.click("Garnet Haven")
  expect advice(tab).contains("rides out as its jellyfish would")
  tab.type("Hour of the drop", "9")
  expect advice(tab).contains("Float 1 went in just here")
}

test "a drop in the intake's ring is refused and says why, and one just outside it is taken" {
  set_time_limit(120s)
  intake = puzzle.find(1).bay.waters.intake.point()
  tab = open_bay()
  click_chart(tab, intake.x, intake.y)
  tab.click("Drop float")
  expect stock(tab) == "5 floats left" and tab.count(css(".news")) == 0
  expect newest_toast(tab).contains("would catch it at once")
  expect advice(tab).contains("would catch it at once")

  click_chart(tab, intake.x, intake.y - 3.0)
  tab.click("Drop float")
  expect stock(tab) == "4 floats left" and tab.count(css(".news")) == 1
}

test "a click near a mark chooses its cove, and one a little further off keeps only the hour" {
  set_time_limit(120s)
  tab = open_bay(chart_7, window: laptop)
  click_chart(tab, 35.4, 51.5)
  expect tab.is_visible("Is it Gorse Hole?") and tab.value("Hour of the drop") == "3"
  wait(1s)
  click_chart(tab, 35.4, 51.0)
  expect advice(tab).starts_with("Open water") and tab.value("Hour of the drop") == "3"
  expect tab.is_visible("Name the nursery") and tab.count(css(".tag[aria-pressed=true]")) == 0
}

test "with every float out, the deck and Enter both say that it's time to name a cove" {
  set_time_limit(180s)
  tab = open_bay(chart_7, window: laptop)
  for cove in ["Ember Cove", "Gorse Hole", "Alder Haven", "Beacon Hole", "Curlew Pool"] {
    drop_in(tab, cove)
  }

  tab.click("Gorse Hole")
  expect advice(tab) == "All your floats are out. Choose a cove and name it."
  save = stored_save(tab)
  tab.press_in(css(".plot"), "enter")
  expect toasts(tab) == ["All your floats are out. It's time to name a cove."]
  expect stock(tab) == "0 floats left" and tab.count(css(".news")) == 5 and stored_save(tab) == save
}

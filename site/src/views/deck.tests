import test_tabs { css, wait }
import ../making/puzzle
import ../playing { click_chart, newest_toast, open_bay, stock }

with test_tabs

test "aiming is free, and a drop uses one float even if it's clicked twice" {
  set_time_limit(120s)
  tab = open_bay()
  expect tab.is_disabled("Drop float")
  click_chart(tab, 55.0, 24.0)
  click_chart(tab, 38.0, 38.0)
  expect stock(tab) == "5 floats left"
  tab.double_click("Drop float")
  expect stock(tab) == "4 floats left" and tab.is_disabled("Drop float")
}

test "a click on land says so, and takes away the old target" {
  set_time_limit(120s)
  tab = open_bay()
  click_chart(tab, 55.0, 24.0)
  click_chart(tab, 28.0, 30.0)
  expect newest_toast(tab) == "That's dry land. Pick a spot in the water."
  expect tab.is_disabled("Drop float") and stock(tab) == "5 floats left"
}

test "five floats can go in without waiting, and then no more" {
  set_time_limit(120s)
  tab = open_bay()
  for left in ["4 floats", "3 floats", "2 floats", "1 float", "0 floats"] {
    click_chart(tab, 55.0, 24.0)
    tab.click("Drop float")
    expect stock(tab) == "{left} left"
  }

  click_chart(tab, 55.0, 24.0)
  expect tab.is_disabled("Drop float")
}

test "the dial names the stage of the tide" {
  set_time_limit(120s)
  tab = open_bay()
  tab.type("Hour of the drop", "6")
  expect tab.texts(css(".chosen-hour")) == ["Drop at hour 6, low water"]
}

test "choosing a cove sets its hour, and another hour or a repeat gets a warning" {
  set_time_limit(120s)
  tab = open_bay()
  tab.click("Garnet Haven")
  expect tab.value("Hour of the drop") == "4"
  tab.type("Hour of the drop", "9")
  expect tab.has_text(css(".advice"), "Garnet Haven empties at hour 4, not hour 9")
  tab.click("Drop float")
  expect tab.texts(css(".from")) == ["Garnet Haven, hour 9"]

  tab.click("Garnet Haven")
  expect tab.has_text(css(".advice"), "rides out as its jellyfish would")
  tab.type("Hour of the drop", "9")
  expect tab.has_text(css(".advice"), "Float 1 went in just here")
}

test "a drop in the intake's ring is refused and says why, and one just outside it is taken" {
  set_time_limit(120s)
  intake = puzzle.find(1).bay.waters.intake.point()
  tab = open_bay()
  click_chart(tab, intake.x, intake.y)
  tab.click("Drop float")
  expect stock(tab) == "5 floats left" and tab.count(css(".news")) == 0
  expect newest_toast(tab).contains("would catch it at once")
  expect tab.has_text(css(".advice"), "would catch it at once")

  click_chart(tab, intake.x, intake.y - 3.0)
  tab.click("Drop float")
  expect stock(tab) == "4 floats left" and tab.count(css(".news")) == 1
}

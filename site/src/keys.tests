import test_tabs { css }
import ./playing { open_bay, stock }

with test_tabs

test "a float can be aimed, timed and dropped by keys, and the aim stops at the shore" {
  set_time_limit(120s)
  tab = open_bay()
  tab.press_in(css(".plot"), "enter")
  expect stock(tab) == "5 floats left"

  tab.click("Garnet Haven")
  tab.focus(css(".plot"))
  for key in ["up", "up", "up", "up", "up", "]", "]", "[", "enter", "enter"] { tab.press(key) }
  expect tab.texts(css(".from")) == ["Open water, hour 5"] and stock(tab) == "4 floats left"
}

// Double clicks and double taps whose first half moves the controls about, on chart 7.
import test_tabs { css, wait }
import ./playing { drop_in, name_cove, open_sized }

with test_tabs

test "a double click on the night's last drop plays the night, and a later click moves it" {
  set_time_limit(180s)
  (width, height) = each((1366, 768), (1920, 1080))
  tab = open_sized(width, height)
  for cove in ["Alder Haven", "Beacon Hole", "Curlew Pool", "Dunlin Cove"] { drop_in(tab, cove) }
  name_cove(tab, "Dunlin Cove")
  tab.click("Gorse Hole")
  tab.double_click("Drop float")
  expect tab.count(css(".news")) == 5 and tab.is_visible("Pause")
  expect tab.texts(css(".clock")) == ["Tide 1, hour 0, high water"] and tab.value("Time") == "0"

  wait(2s)
  tab.click("Time")
  expect tab.value("Time").to_int() is some(355..=365) and tab.is_visible("Play")
}

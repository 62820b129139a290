// Double clicks and double taps whose first half moves the controls about, on chart 7.
import test_tabs { BrowserTab, css, wait }
import ./playing { chart_7, drop_in, name_cove, night_clock, open_bay, store_save, stored_save }

with test_tabs

const first_coves: List<Text> = ["Alder Haven", "Beacon Hole", "Curlew Pool", "Dunlin Cove"]

test "a double click on the night's last drop plays the night, and a later click moves it" {
  set_time_limit(180s)
  (width, height) = each((1366, 768), (1920, 1080))
  tab = open_bay(chart_7, window: (width, height))
  for cove in first_coves { drop_in(tab, cove) }
  name_cove(tab, "Dunlin Cove")
  tab.click("Gorse Hole")
  tab.double_click("Drop float")
  expect tab.count(css(".news")) == 5 and tab.is_visible("Pause")
  expect night_clock(tab) == "Tide 1, hour 0, high water" and tab.value("Time") == "0"

  wait(2s)
  tab.click("Time")
  expect tab.value("Time").to_int() is some(355..=365) and tab.is_visible("Play")
}

// Presses the button, this share of the way down it, and then the same place in the window again.
fn press_twice(tab: BrowserTab, button: Str, down: F64, has_touch: Bool) {
  tab.hover(button)
  box = tab.bounding_box(button)
  (x, y) = (box.width / 2.0, box.height * down)
  if not has_touch {
    tab.point_at(button, x, y)
    return tab.double_click(button)
  }

  tab.finger_down(button, x, y)
  tab.finger_up()
  tab.finger_down(css("html"), box.x + x, box.y + y - tab.bounding_box(css("html")).y)
  tab.finger_up()
}

// These are the presses that rearrange the page, each with the drops that come before it.
const rearranging: List<(Text, Int)> = [("Name it", 0), ("Drop float", 0), ("Drop float", 4)]

test "a double press does just what a single one does, whatever comes under the pointer" {
  set_time_limit(400s)
  (width, height, has_touch) =
    each((1366, 768, false), (1024, 768, true), (844, 390, true), (390, 844, true))
  tab = open_bay(chart_7, window: (width, height), has_touch: has_touch)
  for (button, drops) in rearranging {
    store_save(tab, none)
    for cove in first_coves[..drops] { drop_in(tab, cove) }
    if button == "Drop float" { name_cove(tab, "Dunlin Cove") }
    before = stored_save(tab)

    // The first is a single press, for the others to be compared with.
    var outcomes = List<List<Text>>()
    for down in [none, some(0.15), some(0.5), some(0.85)] {
      store_save(tab, before)
      wait(600ms)
      tab.click("Gorse Hole")
      if button == "Name it" { tab.click("This is the nursery") }
      if down is some(share) {
        press_twice(tab, button, share, has_touch)
      } else {
        tab.click(button)
      }

      outcomes.push(tab.texts(css(".deck, .player, .from, .verdict, dialog")))
      expect outcomes[outcomes.size - 1] == outcomes[0]
    }
  }
}

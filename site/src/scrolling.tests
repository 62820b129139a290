// Scrolling a phone's page with a finger, on chart 7.
import test_tabs { BrowserTab, css, wait }
import vectors { vec2 }
import ./playing { chart_7, name_cove, night_clock, open_bay }
import ./rules/chart { Point }

with test_tabs

const dial = "Hour of the drop"

fn open_phone() -> BrowserTab { open_bay(chart_7, window: (390, 844), has_touch: true) }

fn scrolled(tab: BrowserTab) -> F64 { -tab.bounding_box(css("html")).y }

// Puts a finger on the target, this share of the way along it.
fn touch(tab: BrowserTab, target: Str, along: F64) -> (F64, F64) {
  box = tab.bounding_box(target)
  (x, y) = (box.width * along, box.height / 2.0)
  tab.finger_down(target, x, y)
  (x, y)
}

fn swipe_up(tab: BrowserTab, target: Str, along: F64) {
  before = scrolled(tab)
  (x, y) = touch(tab, target, along)
  tab.finger_move(target, x, y - 60.0)
  tab.finger_up()
  expect scrolled(tab) > before
}

fn bar(hour: Int) -> F64 { (F64(hour) + 0.5) / 12.0 }

test "a swipe from the dial scrolls and leaves the hour, and a tap or a sideways drag sets it" {
  set_time_limit(120s)
  tab = open_phone()
  expect tab.bounding_box(dial).overlaps(tab.bounding_box(css(".dial text.chosen")))
  tab.tap("Gorse Hole")
  swipe_up(tab, dial, bar(10))
  expect tab.value(dial) == "3" and tab.texts(css(".chosen-hour strong")) == ["hour 3"]
  tab.tap("Drop float")
  wait(5s)
  expect tab.texts(css(".news, .timing")) == ["Intake in tide 4, hour 9", "Fits the log"]

  _ = touch(tab, dial, bar(10))
  tab.finger_up()
  expect tab.value(dial) == "10" and tab.texts(css(".chosen-hour strong")) == ["hour 10"]

  (_, y) = touch(tab, dial, bar(10))
  tab.finger_move(dial, tab.bounding_box(dial).width * bar(5), y)
  expect tab.texts(css(".chosen-hour strong")) == ["hour 5"]
  tab.finger_up()
  expect tab.value(dial) == "5" and tab.texts(css(".chosen-hour strong")) == ["hour 5"]

  // A drag at a slant counts where it ends, even if that's the hour that it already was.
  _ = touch(tab, dial, bar(10))
  tab.finger_move(dial, tab.bounding_box(dial).width * bar(5), y - 55.0)
  tab.finger_up()
  expect tab.value(dial) == "5" and tab.texts(css(".chosen-hour strong")) == ["hour 5"]
}

test "a swipe from the Time slider scrolls, and leaves the night playing or paused" {
  set_time_limit(120s)
  tab = open_phone()
  name_cove(tab, "Ember Cove")
  expect tab.bounding_box("Time").width == tab.bounding_box(css(".key")).width
  wait(1100ms)
  swipe_up(tab, "Time", 0.9)
  wait(1s)
  expect tab.is_visible("Pause") and night_clock(tab) == "Tide 1, hour 8, early flood"

  tab.tap("Pause")
  time = tab.value("Time")
  swipe_up(tab, "Time", 0.9)
  wait(1s)
  expect tab.is_visible("Play") and tab.value("Time") == time
  expect night_clock(tab) == "Tide 1, hour 8, early flood"
}

// Each has the places that a finger goes through, from where it lands. They're straight up, down at
// a slant, and up after the finger has rolled to one side.
const swipes: List<List<Point>> = [
  [vec2(0.0, -60.0)],
  [vec2(-45.0, 60.0)],
  [vec2(-11.0, 0.0), vec2(-11.0, -60.0)],
]

// The aim, the hour and the night, in the page's words and as its sliders have them.
fn settings(tab: BrowserTab) -> List<Text> {
  sliders = [dial, "Time"].filter(slider => tab.is_visible(slider))
  tab.texts(css(".advice, .chosen-hour, .stock, .player")) + sliders.map(name => tab.value(name))
}

test "scrolling from any control, by finger or wheel, changes no aim, hour or night" {
  set_time_limit(240s)
  scene = each("day", "playing", "paused")
  tab = open_phone()
  if scene != "day" { name_cove(tab, "Ember Cove") }
  tab.tap("Gorse Hole")
  if scene == "paused" { tab.type("Time", "100") }

  // In a short window, the page has room to scroll each way.
  tab.resize(390, 400)
  (page, before) = (css("html"), settings(tab))
  offset = scrolled(tab)
  for box in tab.bounding_boxes(css("main :is(a, button, input, .plot)")) {
    start = vec2(box.x + box.width * 0.8, box.y + offset + box.height / 2.0)
    for swipe in swipes {
      tab.scroll_by(page, 0.0, max(start.y - 200.0, 20.0) - scrolled(tab))
      from = scrolled(tab)
      tab.finger_down(page, start.x, start.y)
      for step in swipe { tab.finger_move(page, start.x + step.x, start.y + step.y) }
      tab.finger_up()
      expect scrolled(tab) != from and settings(tab) == before
    }
  }
}

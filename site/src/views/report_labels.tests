import test_tabs { BrowserTab, css, wait }
import ../playing { drop_at, name_cove, open_bay, open_net_survey }

with test_tabs

// Each label's haul and then its number, in no special order.
fn shown(tab: BrowserTab) -> List<Text> { tab.texts(css(".report")).sorted() }

test "each haul is flagged as its report comes, and the lowest so far stands out" {
  set_time_limit(180s)
  tab = open_net_survey()
  drop_at(tab, 58.0, 46.0, 0)
  var seen = List<(List<Text>, List<Text>)>()
  for _ in 0..15 {
    now = (tab.texts(css(".haul")).sorted(), tab.texts(css(".lowest")))
    if not seen.has(now) { seen.push(now) }
    expect tab.count(css(".figure")) == now.0.size
    wait(200ms)
  }

  expect seen == [([], []), (["–"], []), (["T9", "–"], ["T9"]), (["T2", "T9", "–"], ["T2"])]

  drop_at(tab, 72.0, 40.0, 7)
  wait(10s)
  expect tab.texts(css(".lowest")) == ["T2", "T2"]
  expect shown(tab) == ["T22", "T23", "T33", "T92", "–1", "–1"]

  name_cove(tab, "Gorse Hole")
  expect shown(tab) == [] and tab.count(css(".hauls")) == 2
}

test "a label's ring is where its float reported" {
  set_time_limit(120s)
  tab = open_net_survey()
  drop_at(tab, 48.0, 30.0, 6)
  wait(10s)
  (ring, sheet) = (tab.bounding_box(css(".report circle")), tab.bounding_box(css(".chart")))
  middle = vec2(ring.x + ring.width / 2.0 - sheet.x, ring.y + ring.height / 2.0 - sheet.y)
  expect (middle * (96.0 / sheet.width) - vec2(66.0, 19.0)).length() < 1.0 and shown(tab) == ["T31"]
}

test "numbers and hauls are large and uncovered in any window, even where floats circle" {
  set_time_limit(240s)
  is_net = each(true, false)
  tab = if is_net { open_net_survey() } else { open_bay("/?bay=7") }
  for (x, y, hour) in [(72, 40, 7), (22, 42, 6), (58, 46, 0), (22, 42, 7), (48, 30, 0)] {
    drop_at(tab, F64(x), F64(y), hour)
  }

  wait(10s)
  for (width, height) in [
    (360, 740), (320, 568), (528, 800), (529, 800), (929, 700), (1920, 1080),
  ] {
    tab.resize(width, height)
    wait(1s)
    boxes = tab.bounding_boxes(css(".report"))
    others = boxes + tab.bounding_boxes(css(".tag"))
    expect boxes.size >= 35
    for box in boxes { expect others.count(other => other.overlaps(box)) == 1 }

    // A line of text is a little taller than its font's size, which is at least 12 pixels.
    expect tab.bounding_boxes(css(".report text")).all(text => text.height >= 13.0)
  }
}

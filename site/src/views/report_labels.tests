import test_tabs { BrowserTab, css, wait }
import vectors { vec2 }
import ../making/puzzle
import ../rules/chart { Point }
import ../rules/fixtures { release_at }
import ../rules/reports { Voyage }
import ../playing { chart_7, colors_at, drop_at, name_cove, open_bay, open_net_survey, ruler_on }

with test_tabs

// Each label's haul and then its number, in no special order.
fn label_texts(tab: BrowserTab) -> List<Text> { tab.texts(css(".report")).sorted() }

// How many reports the labels stand for.
fn reports_numbered(tab: BrowserTab) -> Int {
  tab.texts(css(".figure")).sum(figure => {
    ends = figure.split_text("–").filter_map(end => end.to_int())
    ends[ends.size - 1] - ends[0] + 1
  })
}

test "each haul is flagged as its report comes, and the lowest so far stands out" {
  set_time_limit(180s)
  tab = open_net_survey()
  drop_at(tab, 58.0, 46.0, 0)
  var seen = List<(List<Text>, List<Text>)>()
  for _ in 0..15 {
    now = (tab.texts(css(".haul")).sorted(), tab.texts(css(".lowest")))
    if not seen.has(now) { seen.push(now) }
    expect tab.count(css(".figure")) == now.0.size
    wait(200ms)
  }

  expect seen == [([], []), (["–"], []), (["T9", "–"], ["T9"]), (["T2", "T9", "–"], ["T2"])]

  drop_at(tab, 72.0, 40.0, 7)
  wait(10s)
  expect tab.texts(css(".lowest")) == ["T2", "T2"]
  expect label_texts(tab) == ["T22", "T23", "T33", "T92", "–1", "–1"]

  name_cove(tab, "Gorse Hole")
  expect label_texts(tab) == [] and tab.count(css(".hauls")) == 2
}

test "a label's ring is where its float reported" {
  set_time_limit(120s)
  tab = open_net_survey()
  drop_at(tab, 48.0, 30.0, 6)
  wait(10s)
  (ring, ruler) = (tab.bounding_box(css(".ring")), ruler_on(tab, ".chart"))
  middle = vec2(ring.x + ring.width / 2.0, ring.y + ring.height / 2.0)
  expect (middle - ruler.in_window(vec2(66.0, 19.0))).length() < ruler.cell
    and label_texts(tab) == ["T31"]
}

test "numbers and hauls are large and uncovered in any window, even where floats circle" {
  set_time_limit(240s)
  is_net = each(true, false)
  tab = if is_net { open_net_survey() } else { open_bay(chart_7) }
  for (x, y, hour) in [(72, 40, 7), (22, 42, 6), (58, 46, 0), (22, 42, 7), (48, 30, 0)] {
    drop_at(tab, F64(x), F64(y), hour)
  }

  wait(10s)
  for (width, height) in [
    (360, 740), (320, 568), (528, 800), (529, 800), (929, 700), (1920, 1080),
  ] {
    tab.resize(width, height)
    wait(1s)
    boxes = tab.bounding_boxes(css(".report"))
    others = boxes + tab.bounding_boxes(css(".tag"))
    expect reports_numbered(tab) >= 35
    for box in boxes { expect others.count(other => other.overlaps(box)) == 1 }

    // A line of text is a little taller than its font's size, which is at least 12 pixels.
    expect tab.bounding_boxes(css(".report text")).all(text => text.height >= 13.0)
  }
}

test "an eddy's ten reports share a label and keep their dots, and unlike hauls keep their labels" {
  set_time_limit(180s)
  voyage = Voyage.of(release_at(22_000, 42_000, hour: 6), :net, puzzle.find(7).bay)
    else panic("it's on land")
  dots = voyage.heard(720).map(leg => leg.end())
  tab = open_net_survey()
  tab.resize(1366, 768)
  drop_at(tab, 22.0, 42.0, 6)

  // A label numbers only the reports that have come.
  wait(3s)
  expect 1 < reports_numbered(tab) < 10
  expect reports_numbered(tab) == tab.count(css(".hauls span"))

  wait(7s)
  expect tab.texts(css(".figure")) == ["1–10"] and tab.texts(css(".haul")) == ["–"]
  expect tab.texts(css(".hauls span")) == List.filled(10, Text("empty"))
  expect colors_at(tab, ".plot", dots).count(color => (color.r, color.a) == (0xd1, 255)) == 10
  (box, ruler) = (tab.bounding_box(css(".report")), ruler_on(tab, ".chart"))
  for dot in dots {
    at = ruler.in_window(dot)
    expect not (box.x - 3.0 < at.x < box.x + box.width + 3.0
      and box.y - 3.0 < at.y < box.y + box.height + 3.0)
  }

  expect tab.bounding_box(css(".figure")).width < tab.bounding_box(css(".ring")).width - 4.0

  drop_at(tab, 58.0, 46.0, 0)
  wait(10s)
  expect label_texts(tab) == ["T23", "T92", "–1", "–1–10"]
}

// Whether a whole float of this color is drawn here, with a white number on it and no label or tag
// over it.
fn shows_float(tab: BrowserTab, at: Point, color: Str) -> Bool {
  tips = [vec2(0.8, 0.0), vec2(-0.8, 0.0), vec2(0.0, 0.8), vec2(0.0, -0.8)].map(tip => at + tip)
  across = List.filled_by(13, index => at + vec2(F64(index - 6) * 0.05, 0.0))
  ruler = ruler_on(tab, ".chart")
  pixels = tips.map(tip => ruler.in_window(tip))
  is_covered = tab.bounding_boxes(css(".report, .tag")).any(box => {
    pixels.any(tip => box.x < tip.x < box.x + box.width and box.y < tip.y < box.y + box.height)
  })

  not is_covered
    and colors_at(tab, ".plot", tips)
      .all(tip => "#{tip.r.hex(2)}{tip.g.hex(2)}{tip.b.hex(2)}" == color)
    and colors_at(tab, ".plot", across).any(ink => ink.g > 220 and ink.a == 255)
}

test "a second float on the same spot is drawn beside the first, and both numbers show" {
  set_time_limit(180s)
  tab = open_net_survey()
  tab.resize(1366, 768)
  for hour in [0, 6] {
    drop_at(tab, 48.0, 30.0, hour)
    wait(10s)
  }

  expect shows_float(tab, vec2(48.0, 30.0), "#d1431d")
  expect shows_float(tab, vec2(50.9, 30.0), "#1f66d0")
}

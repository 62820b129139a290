import test_tabs { BoundingBox, BrowserTab, css }
import ../playing { chart_7, name_cove, open_bay, ruler_on }
import ../rules/bay { Cove }

with test_tabs

// The coves whose marks are under any part of a tag. A mark's ring is 1.3 cells across.
fn covered(tab: BrowserTab, coves: [Cove]) -> List<Text> {
  (ruler, boxes) = (ruler_on(tab, ".chart"), tab.bounding_boxes(css(".tag")))
  coves.filter_map(cove => {
    mark = ruler.square(cove.mark.point(), 0.65)
    if boxes.any(box => box.overlaps(mark)) { some(cove.name) } else { none }
  })
}

test "on a phone, every mark of chart 12 can be seen, and every tag tapped" {
  set_time_limit(180s)
  coves = puzzle.find(12).bay.coves
  tab = open_bay("/?bay=12")
  for (width, height) in [(360, 740), (320, 568)] {
    tab.resize(width, height)
    expect covered(tab, coves) == []
    for cove in coves {
      tab.tap(cove.name)
      expect tab.attribute(cove.name, "aria-pressed") == "true"
    }
  }
}

test "no tag lies across the way out of a cove of chart 7, in a window of any width" {
  set_time_limit(180s)
  inlets = puzzle.find(7).sketch.inlets
  tab = open_bay(chart_7)
  for width in [1920, 1280, 929, 768, 767, 529, 528, 360, 320] {
    tab.resize(width, 800)
    (ruler, boxes) = (ruler_on(tab, ".chart"), tab.bounding_boxes(css(".tag")))
    for inlet in inlets {
      for cells in 3..=8 {
        water = ruler.square(inlet.pool.middle - inlet.heading() * F64(cells), 1.0)
        expect not boxes.any(box => box.overlaps(water))
      }
    }
  }
}

fn expect_clear_tags(tab: BrowserTab, coves: [Cove]) {
  expect covered(tab, coves) == []
  boxes = tab.bounding_boxes(css(".tag"))
  for box in boxes { expect boxes.count(other => other.overlaps(box)) == 1 }
}

test "no tag covers a mark or another tag, in a window of any size, by day or by night" {
  set_time_limit(240s)
  number = each(8, 2, 3, 13, 94, 219)
  coves = puzzle.find(number).bay.coves
  tab = open_bay("/?bay={number}")
  for width in [2560, 1280, 1024, 929, 928, 768, 767, 577, 529, 528, 430, 360, 320] {
    tab.resize(width, 800)
    expect_clear_tags(tab, coves)
  }

  name_cove(tab, coves[0].name)
  for height in [320, 385, 386, 430] {
    tab.resize(844, height)
    expect_clear_tags(tab, coves)
  }
}

// Until a cove is named, the page shows neither the currents nor the nursery.
import test_tabs { BrowserTab, css }
import ./making/puzzle
import ./making/shapes { direction }
import ./playing { color_at, colors_at, name_cove, open_bay }
import ./rules/chart { Point }

with test_tabs

// Sixteen points that are this many cells from the middle.
fn ring(middle: Point, radius: F64) -> List<Point> {
  List.filled_by(16, index => middle + direction(F64(index) / 16.0) * radius)
}

test "the nursery's mark is printed like the others, as a dot and a ring of ink on blue water" {
  set_time_limit(120s)
  tab = open_bay()
  for cove in puzzle.find(1).bay.coves {
    mark = cove.mark.point()
    dot = color_at(tab, ".sheet-day", mark.x, mark.y)
    expect (dot.r, dot.g, dot.b) == (0x33, 0x42, 0x4a)

    // Ink, water and any blend of the two have less red than green or blue.
    for radius in [0.2, 0.4, 0.6, 0.8, 1.0, 1.2] {
      colors = colors_at(tab, ".sheet-day", ring(mark, radius))
      expect colors.all(color => color.r < color.g and (color.b - color.g).abs() < 16)
      if radius == 0.6 { expect colors.any(color => color.g < 100) }
      if radius != 0.2 and radius != 0.6 { expect colors.all(color => color.g > 150) }
    }
  }
}

// The classes and tips of a cove's tag.
fn tag_style(tab: BrowserTab, cove: Str) -> List<Text?> {
  ["class", "title", "data-tip"].map(name => tab.attribute(cove, name))
}

test "every cove is tagged and spoken of alike, until one is named" {
  set_time_limit(120s)
  coves = puzzle.find(1).bay.coves
  tab = open_bay()
  expect Set.of(coves.map(cove => tag_style(tab, cove.name))).size == 1

  var screens = Set<Text>()
  for cove in coves {
    tab.click(cove.name)
    expect Set.of(coves.map(other => tag_style(tab, other.name))).size == 1
    at_its_hour = tab.texts(css(".advice, aside")).join("\n")

    // No cove empties on the flood, so this is the wrong hour for each of them.
    tab.type("Hour of the drop", "9")
    words = at_its_hour + tab.texts(css(".masthead, .deck, aside")).join("\n")
    screens.add(words.replace("{cove.name} empties at hour {cove.hour}", "").replace(cove.name, ""))
  }

  expect screens.size == 1 and tab.texts(css(".tag")) == coves.map(cove => cove.name)
  expect tab.count(css(".nursery")) == 0
  name_cove(tab, "Flint Pool")
  expect tab.texts(css(".nursery")) == ["Echo Cove"]
}

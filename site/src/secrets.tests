// Until a cove is named, the page shows neither the currents nor the nursery.
import test_tabs { BrowserTab, becomes_true, css, wait }
import ./making/puzzle
import ./making/shapes { Capsule, direction }
import ./playing {
  color_at, colors_at, drop_at, drop_in, name_cove, open_bay, open_net_survey, turn_to,
  wait_for_chart,
}
import ./rules/bay { Bay }
import ./rules/chart { Point, cell_count }
import ./rules/fixtures { release_at }
import ./rules/reports { Voyage }

with test_tabs

// Sixteen points that are this many cells from the middle.
fn ring(middle: Point, radius: F64) -> List<Point> {
  List.filled_by(16, index => middle + direction(F64(index) / 16.0) * radius)
}

test "the nursery's mark is printed like the others, as a dot and a ring of ink on blue water" {
  set_time_limit(120s)
  tab = open_bay()
  for cove in puzzle.find(1).bay.coves {
    mark = cove.mark.point()
    dot = color_at(tab, ".sheet-day", mark.x, mark.y)
    expect (dot.r, dot.g, dot.b) == (0x33, 0x42, 0x4a)

    // Ink, water and any blend of the two have less red than green or blue.
    for radius in [0.2, 0.4, 0.6, 0.8, 1.0, 1.2] {
      colors = colors_at(tab, ".sheet-day", ring(mark, radius))
      expect colors.all(color => color.r < color.g and (color.b - color.g).abs() < 16)
      if radius == 0.6 { expect colors.any(color => color.g < 100) }
      if radius != 0.2 and radius != 0.6 { expect colors.all(color => color.g > 150) }
    }
  }
}

// The classes and tips of a cove's tag.
fn tag_style(tab: BrowserTab, cove: Str) -> List<Text?> {
  ["class", "title", "data-tip"].map(name => tab.attribute(cove, name))
}

test "every cove is tagged and spoken of alike, until one is named" {
  set_time_limit(120s)
  coves = puzzle.find(1).bay.coves
  tab = open_bay()
  expect Set.of(coves.map(cove => tag_style(tab, cove.name))).size == 1

  var screens = Set<Text>()
  for cove in coves {
    tab.click(cove.name)
    expect Set.of(coves.map(other => tag_style(tab, other.name))).size == 1
    at_its_hour = tab.texts(css(".advice, aside")).join("\n")

    // No cove empties on the flood, so this is the wrong hour for each of them.
    tab.type("Hour of the drop", "9")
    words = at_its_hour + tab.texts(css(".masthead, .deck, aside")).join("\n")
    screens.add(words.replace("{cove.name} empties at hour {cove.hour}", "").replace(cove.name, ""))
  }

  expect screens.size == 1 and tab.texts(css(".tag")) == coves.map(cove => cove.name)
  expect tab.count(css(".nursery")) == 0
  name_cove(tab, "Flint Pool")
  expect tab.texts(css(".nursery")) == ["Echo Cove"]
}

// Where a secret would show: all over the water, round each mark and along the swarm's way.
fn lookouts(bay: Bay) -> List<Point> {
  water = List
    .filled_by(cell_count, cell => cell)
    .filter(cell => bay.waters.chart.is_wet[cell])
    .map(cell => chart.middle_of(cell))
  marks = bay.coves.map(cove => cove.mark.point())
  rings = marks.flat_map(mark => ring(mark, 0.6))
  water + marks + rings + bay.swarm[0].path.map(spot => spot.point())
}

// How many of the points have anything drawn over the sheet.
fn plotted(tab: BrowserTab, points: [Point]) -> Int {
  colors_at(tab, ".plot", points).count(color => color.a > 0)
}

test "nothing is drawn over a new chart, and the currents show once a cove is named" {
  set_time_limit(180s)
  bay = puzzle.find(1).bay
  tab = open_bay()
  wait(2s)
  expect plotted(tab, lookouts(bay)) == 0 and tab.count(css("canvas")) == 2

  // The swarm hasn't left home yet, so all that's drawn away from there is currents.
  name_cove(tab, "Echo Cove")
  tab.type("Time", "0")
  home = bay.coves[bay.nursery].mark.point()
  expect plotted(tab, lookouts(bay).filter(point => (point - home).length() > 6.0)) > 20
  expect tab.count(css("canvas")) == 3
}

// Where a voyage may have been drawn by some tick.
fn round_legs(voyage: Voyage, tick: Size) -> List<Capsule> {
  var drawn = List<Capsule>()
  for leg in voyage.heard(tick) {
    for index in 1..leg.route.size {
      drawn.push(Capsule { from: leg.route[index - 1], to: leg.route[index], radius: 1.6 })
    }
  }

  drawn
}

test "with every float out and an answer pending, only the floats' legs and the aim are drawn" {
  set_time_limit(180s)
  bay = puzzle.find(1).bay
  tab = open_bay()
  var drawn = List<Capsule>()
  for cove in [0, 1, 2, 3, 7].map(index => bay.coves[index]) {
    drop_in(tab, cove.name)
    voyage = Voyage.of(cove.release(), :cove, bay) else panic("it's on land")
    drawn.append(round_legs(voyage, 720))
  }

  wait(10s)
  tab.click("Flint Pool")
  tab.click("Rule it out")
  tab.click("This is the nursery")
  aim = bay.coves[5].mark.point()
  bare = lookouts(bay).filter(point => {
    (point - aim).length() > 2.5 and not drawn.any(line => line.distance(point) < 0.0)
  })

  expect bare.size > 1500 and bare.has(bay.coves[bay.nursery].mark.point())
  expect plotted(tab, bare) == 0 and plotted(tab, [aim]) == 1
  expect tab.count(css("canvas")) == 2 and tab.count(css(".nursery, .verdict")) == 0
}

test "a net survey shows no haul before its report, and nothing else of the swarm's route" {
  set_time_limit(240s)
  bay = puzzle.find(7).bay
  voyage = Voyage.of(release_at(72_000, 40_000, hour: 7), :net, bay) else panic("it's on land")
  tab = open_net_survey()
  drop_at(tab, 72.0, 40.0, 7)
  expect becomes_true(2s, () => tab.count(css(".haul")) == 1)

  // The float itself is in its second tide by now.
  words = tab.texts(css("main")).join("").replace("Drifting, tide 2", "")
  later = ["T2", "T3", "tide 2", "tide 3"]
  expect not later.any(haul => words.contains(haul)) and tab.count(css(".labels *")) == 7
  expect plotted(tab, voyage.heard(720)[1..].map(leg => leg.end())) == 0

  wait(10s)
  expect later.all(haul => tab.has_text(css("main"), haul))
  drawn = round_legs(voyage, 720)
  bare = lookouts(bay).filter(point => not drawn.any(line => line.distance(point) < 0.0))
  expect bare.size > 1500 and plotted(tab, bare) == 0
  expect tab.count(css("canvas")) == 2 and tab.count(css(".labels *")) == 3 * 7
}

test "in a net survey too, every cove is tagged and spoken of alike" {
  set_time_limit(120s)
  tab = open_net_survey()
  var screens = Set<(Text, List<Text?>)>()
  for cove in tab.texts(css(".tag")) {
    tab.click(cove)
    screens.add((tab.texts(css(".deck, aside")).join("\n").replace(cove, ""), tag_style(tab, cove)))
  }

  expect screens.size == 1
}

test "one bay's night never falls on the next, even for a moment" {
  set_time_limit(180s)
  tab = open_bay()
  name_cove(tab, "Echo Cove")
  wait(1s)
  always(
    () => tab.count(css(".tag", text: "Cockle Cove")) == 0
      or tab.count(css(".sheet-night, .nursery, .verdict")) == 0,
    () => {
      turn_to(tab, "Next bay")
      tab.back()
      wait_for_chart(tab)
      tab.forward()
      wait_for_chart(tab)
    },
  )
  expect tab.is_visible("Cockle Cove") and plotted(tab, lookouts(puzzle.find(2).bay)) == 0
}

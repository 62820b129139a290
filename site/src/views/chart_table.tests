import test_tabs { BrowserTab, css, wait }
import vectors { vec2 }
import ../making/puzzle
import ../playing {
  chart_7, click_chart, color_at, colors_at, drag_chart, drop_at, drop_in, name_cove, open_bay,
  open_net_survey, reload, store_save,
}
import ../rules/chart { cell_count }
import ../rules/drift { Release }

with test_tabs

test "the chart is blue wherever the swarm goes, and buff on an island" {
  set_time_limit(120s)
  tab = open_bay()
  for jellyfish in puzzle.find(1).bay.swarm[..3] {
    for step in 20..jellyfish.path.size - 20 by 20 {
      point = jellyfish.path[step].point()
      color = color_at(tab, ".sheet-day", point.x, point.y)
      expect color.g > color.r
    }
  }

  island = color_at(tab, ".sheet-day", 28.0, 30.0)
  expect island.r > island.g
}

// Chart 7's rose is on the sea, in the top left corner. It had a sounding at (4, 9).
test "the compass rose covers no sounding" {
  set_time_limit(120s)
  tab = open_bay(chart_7)
  is_sounded = [vec2(4.0, 9.0), vec2(6.0, 15.0)].map(place => {
    near =
      List.filled_by(400, index => place + vec2(F64(index % 20 - 10), F64(index / 20 - 10)) * 0.05)

    // The figures are bluer than the rose's ink, and darker than any water.
    colors_at(tab, ".sheet-day", near).any(color => color.r < 170 and color.b - color.r > 35)
  })

  expect is_sounded == [false, true]
}

test "a net survey's chart shades the water within eight cells of each mark, and no other" {
  set_time_limit(180s)
  bay = puzzle.find(7).bay
  tab = open_bay(chart_7)
  points = List
    .filled_by(cell_count, cell => cell)
    .filter(cell => cell % 3 == 0 and bay.waters.chart.is_wet[cell])
    .map(cell => chart.middle_of(cell))
  plain = colors_at(tab, ".sheet-day", points)
  tab.click("Net survey")
  for index, color in colors_at(tab, ".sheet-day", points) {
    distance = bay.marks().map(mark => (mark.point() - points[index]).length()).min() else 0.0

    // The mark is printed over the shading, and the line round it has some width.
    if distance > 0.8 and (distance - 8.0).abs() > 0.3 {
      expect (color != plain[index]) == (distance < 8.0)
    }
  }

  tab.click("Cove survey")
  expect colors_at(tab, ".sheet-day", points) == plain
}

test "a float is plotted where it is at each high water, once that has come, and nowhere between" {
  set_time_limit(120s)
  bay = puzzle.find(1).bay
  track = bay.float_track(Release { spot: bay.coves[6].mark, hour: 9 }) else panic("it's on land")
  tab = open_bay()
  click_chart(tab, 50.0, 10.0)
  tab.type("Hour of the drop", "9")
  tab.click("Drop float")

  // A drop at hour 9 has 18 ticks to go until its first high water.
  third = track.path[18 + 2 * 72].point()
  expect color_at(tab, ".plot", third.x, third.y).a == 0
  wait(10s)
  for step in 18..track.path.size by 72 {
    point = track.path[step].point()
    expect color_at(tab, ".plot", point.x, point.y).a == 255
  }

  between = track.path[18 + 2 * 72 + 36].point()
  expect color_at(tab, ".plot", between.x, between.y).a == 0
}

test "a click still lands in the right place once the chart is zoomed in" {
  set_time_limit(120s)
  tab = open_bay()
  tab.click("Zoom in")
  wait(1s)

  // Panning isn't a click.
  drag_chart(tab, vec2(50.0, 24.0), vec2(53.0, 24.0))
  wait(1s)
  expect tab.is_disabled("Drop float")

  click_chart(tab, 55.0, 24.0)
  tab.click("Drop float")
  expect color_at(tab, ".plot", 55.0, 24.0).a == 255
}

test "on a phone, a cove in the chart's bottom right corner can be tapped" {
  set_time_limit(120s)
  tab = open_bay("/?bay=12")
  coves = tab.texts(css(".tag"))
  tab.resize(360, 740)
  name_cove(tab, coves[0])
  tab.tap(coves[3])
  expect tab.attribute(coves[3], "aria-pressed") == "true"
}

// These bays each have a cove deep in the corner that has the zoom buttons.
test "the zoom button covers no part of a cove's tag or the deck, in a window of any width" {
  set_time_limit(180s)
  tab = open_bay("/?bay={each(12, 20, 109, 112)}")
  for width in [320, 360, 430, 576, 577, 768, 928, 929, 1024, 1120, 1121, 1280, 1920] {
    tab.resize(width, 800)
    button = tab.bounding_box("Zoom in")
    expect not tab.bounding_boxes(css(".tag")).any(tag => tag.overlaps(button))
    expect not tab.bounding_box(css(".deck")).overlaps(button)
  }
}

fn expect_whole_chart(tab: BrowserTab, width: Int, height: Int) {
  box = tab.bounding_box(css(".sheet-night"))
  expect box.x >= 0.0 and box.x + box.width <= F64(width)
  expect box.y >= 0.0 and box.y + box.height <= F64(height)

  // A chart that's zoomed in is cut off by its frame.
  expect box.width <= tab.bounding_box(css(".frame")).width
}

test "on a phone held either way, the whole chart is on the screen as the night begins" {
  set_time_limit(120s)
  (width, height) = each((844, 390), (360, 740))
  tab = open_bay()
  tab.resize(width, height)
  name_cove(tab, "Echo Cove")
  expect_whole_chart(tab, width, height)
  expect tab.is_focused(css(".verdict h2"))
}

test "the night begins with the whole chart in view, in any window, even if it was zoomed in" {
  set_time_limit(240s)
  width = each(320, 577, 928, 929, 1920)
  tab = open_bay()
  for height in [320, 391, 700] {
    store_save(tab, none)
    tab.resize(width, height)
    tab.click("Flint Pool")
    if height != 391 { tab.click("Zoom in") }
    tab.click("This is the nursery")
    tab.click("Name it")
    expect_whole_chart(tab, width, height)
  }
}

test "the whole chart is in view when an answered chart's night begins again" {
  set_time_limit(180s)
  tab = open_bay()
  tab.resize(568, 320)
  name_cove(tab, "Echo Cove")
  reload(tab)
  expect_whole_chart(tab, 568, 320)
}

test "a drop at night brings the whole chart back into view" {
  set_time_limit(180s)
  tab = open_bay()
  tab.resize(844, 390)
  name_cove(tab, "Echo Cove")
  tab.click("Flint Pool")
  tab.click("Zoom in")
  wait(1s)
  tab.click("Drop float")
  expect_whole_chart(tab, 844, 390)
}

test "at night the chart, the player and the deck's button all fit in a laptop's window" {
  set_time_limit(180s)
  tab = open_bay()
  name_cove(tab, "Echo Cove")
  for (width, height) in [(1024, 768), (1280, 720), (1920, 1080), (1366, 768)] {
    tab.resize(width, height)
    button = tab.bounding_box("Drop float")
    expect_whole_chart(tab, width, height)
    expect button.y + button.height <= F64(height)
  }

  for _ in 0..5 { drop_in(tab, "Echo Cove") }
  expect tab.bounding_box(css(".chart")).width == tab.bounding_box(css(".player")).width
}

test "at night the closed water is hatched for as long as a float is left" {
  set_time_limit(180s)
  tab = open_net_survey()
  for index in 0..4 { drop_at(tab, 72.0 - 3.0 * F64(index), 42.0, 7) }
  name_cove(tab, "Gorse Hole")

  // Only the first is within eight cells of Gorse Hole's mark.
  points = [vec2(35.4, 46.5), vec2(35.4, 43.0)]
  hatched = colors_at(tab, ".sheet-night", points)
  drop_at(tab, 48.0, 30.0, 6)
  plain = colors_at(tab, ".sheet-night", points)
  expect hatched[0].g > plain[0].g + 5 and hatched[1] == plain[1]
}

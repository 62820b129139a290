import test_tabs { BrowserTab, css, wait }
import ../making/puzzle
import ../playing {
  chart_7, click_chart, color_at, drop_at, drop_in, laptop, on_log, open_bay, open_net_survey,
  reload, stock, tab_to,
}
import ../rules/drift { Release }
import ../rules/early_saves { EarlyVisit, early_save }
import ../rules/fixtures { release_at }

with test_tabs

test "each arrival is timed, judged against the clog and marked on the log" {
  set_time_limit(120s)
  tab = open_bay()
  for cove in ["Dunlin Cove", "Beacon Hole", "Garnet Haven", "Echo Cove"] { drop_in(tab, cove) }
  wait(10s)
  expect tab.texts(css(".from"))
    == ["Dunlin Cove, hour 0", "Beacon Hole, hour 1", "Garnet Haven, hour 4", "Echo Cove, hour 3"]
  expect tab.texts(css(".news")) == [
    "Intake in tide 1, hour 9",
    "Intake in tide 4, hour 4",
    "Intake in tide 8, hour 8",
    "Intake in tide 4, hour 9",
  ]
  expect tab.texts(css(".timing")) == ["Too early", "Wrong hour", "Too late", "Fits the log"]
  expect tab.texts(css(".arrival")) == ["1", "2", "3", "4"]
  expect tab.texts(on_log(".arrival", tide: 8, hour: 8)) == ["3"]
}

test "a float that never arrives says why, and isn't on the log" {
  set_time_limit(120s)
  tab = open_bay()
  for cove in ["Abbot Hole", "Hermit Cove"] { drop_in(tab, cove) }
  wait(10s)
  expect tab.texts(css(".news")) == ["Still adrift after 10 tides", "Lost at sea in tide 6"]
  expect tab.count(css(".timing")) == 0 and tab.count(css(".arrival")) == 0
}

test "a float's fate isn't given away while it drifts" {
  set_time_limit(120s)
  tab = open_bay()
  drop_in(tab, "Garnet Haven")
  wait(1700ms)
  expect tab.texts(css(".news")) == ["Drifting, tide 3…"] and tab.count(css(".arrival")) == 0
}

test "a float that's dropped on the chart's very edge is spent, and lost at once" {
  set_time_limit(120s)
  tab = open_bay(chart_7, window: laptop)
  drop_at(tab, 0.5, 25.0, 9)
  for _ in 0..2 {
    expect tab.texts(css(".news")) == ["Lost at sea in tide 1"] and stock(tab) == "4 floats left"
    expect tab.count(css(".report, .arrival")) == 0
    wait(10s)
  }
}

test "a new drop has the float before it tell all at once" {
  set_time_limit(120s)
  tab = open_bay(chart_7, window: laptop)
  drop_in(tab, "Ember Cove")
  wait(1s)
  expect tab.texts(css(".news")) == ["Drifting, tide 2…"] and tab.count(css(".arrival")) == 0
  drop_in(tab, "Gorse Hole")
  expect tab.texts(css(".news")) == ["Intake in tide 7, hour 9", "Drifting, tide 1…"]
  expect tab.texts(on_log(".arrival", tide: 7, hour: 9)) == ["1"]
    and tab.count(css(".arrival")) == 1
}

test "a float's line gives its hauls in order, each as its report comes" {
  set_time_limit(180s)
  tab = open_net_survey()
  drop_at(tab, 72.0, 40.0, 7)
  var seen = List<List<Text>>()
  for _ in 0..15 {
    hauls = tab.texts(css(".hauls"))
    if not seen.has(hauls) { seen.push(hauls) }
    wait(200ms)
  }

  whole = "Hauls: empty, tide 2, tide 3"
  expect seen == [[], ["Hauls: empty"], ["Hauls: empty, tide 2"], [whole]]
  expect tab.texts(css(".news")) == ["Intake in tide 4, hour 8"]

  drop_at(tab, 58.0, 46.0, 0)
  reload(tab)
  expect tab.texts(css(".hauls")) == [whole, "Hauls: empty, tide 9, tide 2"]
}

test "in a cove survey the same drop arrives at the same time, and has no hauls" {
  set_time_limit(120s)
  tab = open_bay(chart_7)
  drop_at(tab, 72.0, 40.0, 7)
  wait(10s)
  expect tab.texts(css(".news")) == ["Intake in tide 4, hour 8"] and tab.count(css(".hauls")) == 0
}

// Opens chart 1 with a survey that doesn't remember its bay.
fn open_survey(drops: [Release]) -> BrowserTab {
  open_bay(save: early_save([EarlyVisit { number: 1, drops }]))
}

test "every saved float keeps its number and color, whichever of them are now on land" {
  set_time_limit(180s)
  is_afloat = [each(true, false), each(true, false), each(true, false)]

  // On chart 1 there's an island at (28, 30).
  drops = List.filled_by(3, index => {
    if is_afloat[index] {
      release_at(50_000 + 5000 * index, 24_000)
    } else {
      release_at(28_000, 30_000)
    }
  })

  tab = open_survey(drops)
  expect tab.texts(css(".buoy")) == ["1", "2", "3", "4", "5"]
  expect tab.texts(css(".from")).map(place => place != "Aground") == is_afloat
  for index, floats in is_afloat {
    if not floats { continue }
    color = color_at(tab, ".plot", 50.7 + 5.0 * F64(index), 24.0)
    expect "#{color.r.hex(2)}{color.g.hex(2)}{color.b.hex(2)}" == float_colors[index]
  }
}

test "a float that was saved inside the intake's ring stays spent and listed" {
  set_time_limit(120s)
  intake = puzzle.find(1).bay.waters.intake
  tab = open_survey([release_at(intake.x, intake.y, hour: 2)])
  expect stock(tab) == "4 floats left" and tab.texts(css(".news")) == ["Intake in tide 1, hour 2"]
}

test "a float can be singled out by keys or by pointer, and then let go" {
  set_time_limit(120s)
  is_by_keys = each(false, true)
  tab = open_bay()
  click_chart(tab, 55.0, 24.0)
  tab.click("Drop float")
  drop_in(tab, "Dunlin Cove")
  wait(10s)

  second = css(".floats li:nth-child(2)")
  if is_by_keys { tab_to(tab, second) } else { tab.hover(second) }
  expect 0 < color_at(tab, ".plot", 55.7, 24.0).a < 160

  if is_by_keys { tab.focus("How to play") } else { tab.hover("How to play") }
  expect color_at(tab, ".plot", 55.7, 24.0).a == 255
}

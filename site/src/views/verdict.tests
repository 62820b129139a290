import test_tabs { css }
import ../making/puzzle
import ../playing {
  chart_7, drop_at, drop_in, laptop, name_cove, open_bay, open_net_survey, reload, store_save,
  total,
}

with test_tabs

test "the right cove wins stars for spare floats, and ends the naming" {
  set_time_limit(120s)
  tab = open_bay()
  for cove in ["Abbot Hole", "Flint Pool", "Echo Cove"] { drop_in(tab, cove) }
  name_cove(tab, "Echo Cove")
  expect tab.is_visible("Yes, it's Echo Cove!")
  expect tab.is_visible("You traced the swarm with 2 floats to spare.")
  expect tab.attribute(css(".stars"), "aria-label") == "2 of 3 stars"
  expect tab.is_disabled("Drop float") and not tab.is_visible("This is the nursery")
}

test "the wrong cove wins nothing, and the trials show why" {
  set_time_limit(120s)
  tab = open_bay()
  name_cove(tab, "Dunlin Cove")
  expect tab.is_visible("It was Echo Cove")
  expect tab.is_visible("You named Dunlin Cove, where 0 of 20 trial jellyfish fit the log.")
  expect tab.attribute(css(".stars"), "aria-label") == "0 of 3 stars"

  tab.click("See the trials")
  bay = puzzle.find(1).bay
  for index, trial in bay.trials {
    hours = trial.filter(track => track.fate == :caught).map(track => track.end_tick() / 6)
    fitting = hours.count(hour => 3 <= hour / 12 <= 5 and 8 <= hour % 12 <= 10)
    cells = tab.texts(css("tbody tr:nth-child({index + 1}) > *"))
    expect cells == [bay.coves[index].name, "{hours.size}", "{fitting}"]
  }
}

test "a net survey's stars are doubled and kept, and the verdict says why" {
  set_time_limit(180s)
  tab = open_net_survey()
  drop_at(tab, 72.0, 40.0, 7)
  drop_at(tab, 58.0, 46.0, 0)
  name_cove(tab, "Gorse Hole")
  expect total(tab) == "6" and tab.has_text(css(".why"), "A net survey doubles the stars")
  reload(tab)
  expect total(tab) == "6" and tab.attribute(css(".stars"), "aria-label") == "6 of 6 stars"
}

test "a net survey earns less with more drops, a cove survey's stars with none, and none if wrong" {
  set_time_limit(240s)
  tab = open_net_survey()
  for (drops, cove, earned, most) in [
    (3, "Gorse Hole", 4, 6),
    (5, "Gorse Hole", 2, 6),
    (2, "Flint Haven", 0, 6),
    (0, "Gorse Hole", 3, 3),
  ] {
    store_save(tab, none)
    for index in 0..drops { drop_at(tab, 72.0 - 3.0 * F64(index), 42.0, 7) }
    name_cove(tab, cove)
    expect total(tab) == "{earned}" and tab.count(css(".won")) == earned
    expect tab.attribute(css(".stars"), "aria-label") == "{earned} of {most} stars"
  }

  expect tab.texts(css(".why")) == ["With no float dropped, this counts as a cove survey."]
}

test "a cove that's been ruled out can be named all the same" {
  set_time_limit(120s)
  tab = open_bay(chart_7, window: laptop)
  tab.click("Gorse Hole")
  tab.click("Rule it out")
  expect tab.texts(css(".ruled-out")) == ["Gorse Hole"]
  name_cove(tab, "Gorse Hole")
  expect tab.is_visible("Yes, it's Gorse Hole!") and total(tab) == "3"
  expect tab.attribute(css(".stars"), "aria-label") == "3 of 3 stars"
}

test "second thoughts leave the survey open" {
  set_time_limit(120s)
  tab = open_bay()
  tab.click("Flint Pool")
  tab.click("This is the nursery")
  tab.click("Not yet")
  expect tab.count(css(".verdict")) == 0 and not tab.is_disabled("Drop float")

  tab.click("Rule it out")
  expect tab.texts(css(".ruled-out")) == ["Flint Pool"]
  tab.click("Put it back")
  expect tab.count(css(".ruled-out")) == 0
}

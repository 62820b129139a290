import test_tabs { css }
import ../making/puzzle
import ../playing { drop_in, name_cove, open_bay }

with test_tabs

test "the right cove wins stars for spare floats, and ends the drops" {
  set_time_limit(120s)
  tab = open_bay()
  for cove in ["Abbot Hole", "Flint Pool", "Echo Cove"] { drop_in(tab, cove) }
  name_cove(tab, "Echo Cove")
  expect tab.is_visible("Yes, it's Echo Cove!")
  expect tab.is_visible("You traced the swarm with 2 floats to spare.")
  expect tab.attribute(css(".stars"), "aria-label") == "2 of 3 stars"
  expect not tab.is_visible("Drop float") and not tab.is_visible("This is the nursery")
}

test "the wrong cove wins nothing, and the trials show why" {
  set_time_limit(120s)
  tab = open_bay()
  name_cove(tab, "Dunlin Cove")
  expect tab.is_visible("It was Echo Cove")
  expect tab.is_visible("You named Dunlin Cove, where 0 of 20 trial jellyfish fit the log.")
  expect tab.attribute(css(".stars"), "aria-label") == "0 of 3 stars"

  tab.click("See the trials")
  kept = puzzle.find(1).bay
  for index, trial in kept.trials {
    hours = trial.filter(track => track.fate == :caught).map(track => track.end_tick() / 6)
    fitting = hours.count(hour => 3 <= hour / 12 <= 5 and 8 <= hour % 12 <= 10)
    cells = tab.texts(css("tbody tr:nth-child({index + 1}) > *"))
    expect cells == [kept.coves[index].name, "{hours.size}", "{fitting}"]
  }
}

test "second thoughts leave the survey open" {
  set_time_limit(120s)
  tab = open_bay()
  tab.click("Flint Pool")
  tab.click("This is the nursery")
  tab.click("Not yet")
  expect tab.count(css(".verdict")) == 0 and not tab.is_disabled("Drop float")

  tab.click("Rule it out")
  expect tab.texts(css(".ruled-out")) == ["Flint Pool"]
  tab.click("Put it back")
  expect tab.count(css(".ruled-out")) == 0
}

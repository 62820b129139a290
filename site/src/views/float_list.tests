import test_tabs { css, wait }
import ../playing { drop_in, open_bay }

with test_tabs

test "each arrival is timed, judged against the clog and marked on the log" {
  set_time_limit(120s)
  tab = open_bay()
  for cove in ["Dunlin Cove", "Beacon Hole", "Garnet Haven", "Echo Cove"] { drop_in(tab, cove) }
  wait(10s)
  expect tab.texts(css(".from"))
    == ["Dunlin Cove, hour 0", "Beacon Hole, hour 1", "Garnet Haven, hour 4", "Echo Cove, hour 3"]
  expect tab.texts(css(".news")) == [
    "Intake in tide 1, hour 9",
    "Intake in tide 4, hour 4",
    "Intake in tide 8, hour 8",
    "Intake in tide 4, hour 9",
  ]
  expect tab.texts(css(".timing")) == ["Too early", "Wrong hour", "Too late", "Fits the log"]
  expect tab.texts(css(".arrival")) == ["1", "2", "3", "4"]
  expect tab.texts(css("g[transform='translate(227 145.5)'] .arrival")) == ["3"]
}

test "a float that never arrives says why, and isn't on the log" {
  set_time_limit(120s)
  tab = open_bay()
  for cove in ["Abbot Hole", "Hermit Cove"] { drop_in(tab, cove) }
  wait(10s)
  expect tab.texts(css(".news")) == ["Still adrift after 10 tides", "Lost at sea in tide 6"]
  expect tab.count(css(".timing")) == 0 and tab.count(css(".arrival")) == 0
}

test "a float's fate isn't given away while it drifts" {
  set_time_limit(120s)
  tab = open_bay()
  drop_in(tab, "Garnet Haven")
  wait(1700ms)
  expect tab.texts(css(".news")) == ["Drifting, tide 3…"] and tab.count(css(".arrival")) == 0
}

import test_tabs { css, wait }
import ../making/puzzle
import ../playing { color_at, drop_in, name_cove, night_clock, open_bay }

with test_tabs

test "the journey plays by itself, and can be paused, wound on and replayed" {
  set_time_limit(120s)
  tab = open_bay()
  name_cove(tab, "Echo Cove")

  // Five frames make a second, which is 24 ticks or four hours.
  wait(1100ms)
  tab.click("Pause")
  wait(5s)
  expect night_clock(tab) == "Tide 1, hour 4, late ebb"

  tab.type("Time", "710")
  tab.click("Play")
  wait(1s)
  expect night_clock(tab) == "Tide 10, hour 11, late flood"
  expect tab.texts(css(".caught")) == ["400 of 400 at the intake"]
  tab.click("Replay")
  expect tab.texts(css(".caught")) == ["0 of 400 at the intake"] and tab.is_visible("Pause")
}

test "the swarm glows where it is, beside an amber trial from the wrong cove" {
  set_time_limit(120s)
  bay = puzzle.find(1).bay
  tab = open_bay()
  name_cove(tab, "Hermit Cove")
  tab.type("Time", "100")
  (swarm, trial) = (bay.swarm[0].path[100 - 18].point(), bay.trials[7][0].path[100 - 18].point())
  green = color_at(tab, ".plot", swarm.x, swarm.y)
  expect green.a > 100 and green.b > green.r
  amber = color_at(tab, ".plot", trial.x, trial.y)
  expect amber.a > 50 and amber.r > amber.b

  tab.type("Time", "287")
  in_four_tides = bay.log.arrivals.count(time => time.tide <= 4)
  expect tab.texts(css(".caught")) == ["{in_four_tides} of 400 at the intake"]
  tab.click("Flint Pool")
  expect tab.is_visible("The amber jellyfish are the trial release from Flint Pool.")
}

test "at night a float shows where it really is, and the log marks the hour" {
  set_time_limit(120s)
  bay = puzzle.find(1).bay
  track = bay.float_track(bay.coves[6].release()) else panic("it's on land")
  tab = open_bay()
  drop_in(tab, "Garnet Haven")
  name_cove(tab, "Echo Cove")
  tab.type("Time", "180")

  // It went in at tick 24, and the first float is red.
  point = track.path[180 - 24].point()
  color = color_at(tab, ".plot", point.x + 0.7, point.y)
  expect (color.r, color.g, color.b) == (0xd1, 0x43, 0x1d)
  expect ["x", "y"].map(name => tab.attribute(css(".now"), name) else "") == ["172", "52"]
}

test "at night a float can be seen in the thick of the swarm, or of a trial" {
  set_time_limit(180s)
  bay = puzzle.find(1).bay
  cove = bay.coves[each(bay.nursery, 6)]
  track = bay.float_track(cove.release()) else panic("it's on land")
  tab = open_bay()
  drop_in(tab, cove.name)
  name_cove(tab, cove.name)
  for step in [0, 30, 90] {
    tab.type("Time", "{track.release.tick() + step}")
    point = track.path[step].point()
    color = color_at(tab, ".plot", point.x + 0.7, point.y)
    expect (color.r, color.g, color.b) == (0xd1, 0x43, 0x1d)
  }
}

import test_tabs { css, role, wait }
import ../making/puzzle
import ../playing { drop_in, open_bay, tab_to }

with test_tabs

test "the clog is put in words, and outlined on the same rows and columns" {
  set_time_limit(120s)
  tab = open_bay()
  expect tab.texts(css(".clue strong")) == ["hours 8–10", "tides 4–6"]
  outline = ["x", "y", "width", "height"].map(name => tab.attribute(css(".clog"), name) else "")
  expect outline == ["216", "69", "66", "51"]
}

test "the clue says only what's true of a clog whose first tide is empty" {
  set_time_limit(120s)
  expect not puzzle.find(4).bay.log.arrivals.any(time => time.tide == 3)
  expect open_bay("/?bay=4")
    .has_text(css(".clue"), "Most of the swarm hit the screens within hours 8–10 of tides 3–5.")
}

test "each hour's bubble counts the swarm's own arrivals" {
  set_time_limit(120s)
  tab = open_bay()
  caught = puzzle.find(1).bay.swarm.filter(jellyfish => jellyfish.fate == :caught)
  hours = caught.map(jellyfish => jellyfish.end_tick() / 6)
  expect tab.count(css(".jellyfish")) == Set.of(hours).size
  for hour in Set.of(hours) {
    cell = "g[transform='translate({51 + hour % 12 * 22} {26 + hour / 12 * 17}.5)']"
    count = hours.count(other => other == hour)
    expect tab.attribute(css("{cell} .jellyfish"), "data-tip")
      == "Tide {hour / 12 + 1}, hour {hour % 12}: {count} jellyfish"
  }
}

test "an hour's count can be read by keys or by pointer, even under a float's arrival" {
  set_time_limit(120s)
  count = puzzle.find(1).bay.log.arrivals.count(time => time.tide == 4 and time.hour == 9)
  tab = open_bay()
  drop_in(tab, "Echo Cove")
  wait(10s)
  if each(true, false) {
    tab_to(tab, css("g[transform='translate(249 77.5)'] .jellyfish"))
  } else {
    tab.point_at(css("svg:has(.clog)"), 249.0, 77.5)
  }

  wait(1s)
  expect tab.texts(role(:tooltip)) == ["Tide 4, hour 9: {count} jellyfish"]
}

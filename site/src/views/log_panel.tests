import test_tabs { BoundingBox, BrowserTab, css, role, wait }
import ../making/puzzle
import ../playing {
  chart_7, drop_at, drop_in, laptop, log_middle, name_cove, on_log, open_bay, store_save, tab_to,
  total,
}
import ../rules/bay { Bay }
import ../rules/drift { Release }
import ../rules/early_saves { EarlyVisit, early_save }
import ../rules/tide { TideTime }

with test_tabs

test "the clog is put in words, and outlined on the same rows and columns" {
  set_time_limit(120s)
  tab = open_bay()
  expect tab.texts(css(".clue strong")) == ["hours 8–10", "tides 4–6"]
  outline = ["x", "y", "width", "height"].map(name => tab.attribute(css(".clog"), name) else "")
  expect outline == ["216", "69", "66", "51"]
}

test "the clue says only what's true of a clog whose first tide is empty" {
  set_time_limit(120s)
  expect not puzzle.find(4).bay.log.arrivals.any(time => time.tide == 3)
  expect open_bay("/?bay=4")
    .has_text(css(".clue"), "Most of the swarm hit the screens within hours 8–10 of tides 3–5.")
}

test "each hour's bubble counts the swarm's own arrivals" {
  set_time_limit(120s)
  tab = open_bay()
  caught = puzzle.find(1).bay.swarm.filter(jellyfish => jellyfish.fate == :caught)
  hours = caught.map(jellyfish => jellyfish.end_tick() / 6)
  expect tab.count(css(".jellyfish")) == Set.of(hours).size
  for hour in Set.of(hours) {
    count = hours.count(other => other == hour)
    expect tab.attribute(on_log(".jellyfish", tide: hour / 12 + 1, hour: hour % 12), "data-tip")
      == "Tide {hour / 12 + 1}, hour {hour % 12}: {count} jellyfish"
  }
}

test "an hour's count can be read by keys or by pointer, even under a float's arrival" {
  set_time_limit(120s)
  count = puzzle.find(1).bay.log.arrivals.count(time => time.tide == 4 and time.hour == 9)
  tab = open_bay()
  drop_in(tab, "Echo Cove")
  wait(10s)
  if each(true, false) {
    tab_to(tab, on_log(".jellyfish", tide: 4, hour: 9))
  } else {
    middle = log_middle(tide: 4, hour: 9)
    tab.point_at(css("svg:has(.clog)"), middle.x, middle.y)
  }

  wait(1s)
  expect tab.texts(role(:tooltip)) == ["Tide 4, hour 9: {count} jellyfish"]
}

// Where each float's number can be read on the log, in the order of the floats. It fails if one is
// small, or if any of it is under a mark that's drawn later.
fn read_log(tab: BrowserTab) -> List<Text> {
  grid = tab.bounding_boxes(css(".ruled"))[0]
  marks = tab.bounding_boxes(css(".arrival > :not(text)"))
  is_diamond = tab.texts(css(".arrival"))
    .map(number => tab.count(css(".arrival:has(path)", text: number)) == 1)
  numbers = tab.texts(css(".arrival text"))

  var read = List<Text>()
  for index, line in tab.bounding_boxes(css(".arrival text")) {
    expect line.height >= 11.0

    // A figure takes up about two thirds of its line.
    figure = BoundingBox { ..line, y: line.y + line.height / 6.0, height: line.height * 2.0 / 3.0 }
    for other, mark in marks {
      expect other <= index or not covers(mark, is_diamond[other], figure)
    }

    hour = (line.x + line.width / 2.0 - grid.x) / (grid.width / 12.0)
    row = (line.y + line.height / 2.0 - grid.y) / grid.height
    read.push("{numbers[index]}: tide {row.floor() + 1.0}, hour {hour.floor()}")
  }

  read.sorted()
}

fn covers(mark: BoundingBox, is_diamond: Bool, figure: BoundingBox) -> Bool {
  if not is_diamond { return mark.overlaps(figure) }

  (x, y) = (mark.x + mark.width / 2.0, mark.y + mark.height / 2.0)
  across = (x - x.clamp(figure.x, figure.x + figure.width)).abs()
  down = (y - y.clamp(figure.y, figure.y + figure.height)).abs()
  across + down < mark.width / 2.0
}

test "two floats that arrive in one hour can both be read on the log" {
  set_time_limit(120s)
  tab = open_bay(chart_7, window: laptop)
  for hour in [6, 7] {
    drop_at(tab, 48.0, 30.0, hour)
    wait(3s)
  }

  expect tab.texts(css(".news")) == ["Intake in tide 2, hour 9", "Intake in tide 2, hour 9"]
  expect read_log(tab) == ["1: tide 2, hour 9", "2: tide 2, hour 9"]
}

test "five floats that arrive in one hour can all be read, on a phone or a laptop" {
  set_time_limit(180s)
  (width, height) = each((360, 740), (1366, 768))
  tab = open_bay(chart_7, window: (width, height))
  for _ in 0..5 {
    drop_in(tab, "Ember Cove")
    wait(1s)
  }

  wait(6s)
  expect tab.texts(css(".news")) == List.filled(5, "Intake in tide 7, hour 9")
  expect read_log(tab) == List.filled_by(5, index => "{index + 1}: tide 7, hour 9")
}

test "a night drop hides neither the day's float in its hour, nor one in the hour before" {
  set_time_limit(180s)
  tab = open_bay(chart_7, window: laptop)
  drop_in(tab, "Gorse Hole")
  wait(1s)
  tab.click("Gorse Hole")
  tab.type("Hour of the drop", "2")
  tab.click("Drop float")
  name_cove(tab, "Gorse Hole")
  wait(1s)
  drop_in(tab, "Gorse Hole")
  wait(5s)
  expect read_log(tab) == ["1: tide 4, hour 9", "2: tide 4, hour 8", "3: tide 4, hour 9"]
  expect total(tab) == "3"
}

// A float that starts with a jellyfish arrives with it.
fn drop_arriving(bay: Bay, time: TideTime) -> Release {
  jellyfish = bay.swarm.first_where(track => track.arrival() == time) else panic("none came then")
  jellyfish.release
}

test "however five floats share four neighboring hours, each is read at its own tide and hour" {
  set_time_limit(300s)
  bay = puzzle.find(7).bay
  times = [(4, 8), (4, 9), (5, 8), (5, 9)].map(((tide, hour)) => TideTime { tide, hour })
  tab = open_bay(chart_7, window: (360, 740))
  for code in 0..4.pow(5) {
    // This takes each way of sharing once, and mixes the floats so that no hour's come in a row.
    sorted = List.filled_by(5, place => code / 4.pow(place) % 4)
    if sorted != sorted.sorted() { continue }
    arrivals = [0, 3, 1, 4, 2].map(place => times[sorted[place]])

    drops = arrivals.map(time => drop_arriving(bay, time))
    store_save(tab, early_save([EarlyVisit { number: 7, drops }]))
    wait(1s)
    expect read_log(tab) == List.filled_by(5, index => {
      "{index + 1}: tide {arrivals[index].tide}, hour {arrivals[index].hour}"
    })
  }
}

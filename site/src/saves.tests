// Keeping the save: across reloads, between tabs, from older releases, and when it goes wrong.
import json
import test_tabs { BrowserTab, becomes_true, css }
import ./making/puzzle
import ./playing {
  can_switch, chart_7, drop_in, laptop, name_cove, open_bay, reload, shown_kind, stock, store_save,
  stored_save, total, turn_to, visit, zoom_in, zoom_of,
}
import ./rules/career { Career }
import ./rules/drift { Release }
import ./rules/early_saves { EarlyVisit, early_save }
import ./rules/edition { Edition }
import ./rules/fixtures { release_at, river }

with test_tabs

test "a reload gives no floats back, and no second answer" {
  set_time_limit(120s)
  tab = open_bay()
  drop_in(tab, "Beacon Hole")
  reload(tab)
  expect stock(tab) == "4 floats left" and tab.texts(css(".news")) == ["Intake in tide 4, hour 4"]

  name_cove(tab, "Flint Pool")
  reload(tab)
  expect tab.is_visible("It was Echo Cove")
}

test "two tabs draw on the same five floats" {
  set_time_limit(120s)
  (one, other) = (open_bay(), open_bay())
  for cove in ["Abbot Hole", "Beacon Hole"] {
    one.click(cove)
    other.click(cove)
    one.click("Drop float")
    other.click("Drop float")
  }

  other.click("Flint Pool")
  drop_in(one, "Echo Cove")
  expect becomes_true(1s, () => stock(other) == "0 floats left")
  expect other.is_disabled("Drop float") and other.count(css(".news")) == 5
}

test "a save that names a cove which doesn't exist is set aside, and the player is told" {
  set_time_limit(120s)
  tab = open_bay()
  name_cove(tab, "Echo Cove")
  saved = stored_save(tab) else panic("nothing was saved")
  store_save(tab, saved.replace(`"answer":4`, `"answer":8`))
  reload(tab)
  expect stock(tab) == "5 floats left"
  expect tab.has_text(css("body"), "Your saved surveys couldn't be read")
}

test "however a save is damaged, the player is told, and playing on keeps a copy of it" {
  set_time_limit(180s)
  tab = open_bay()
  drop_in(tab, "Echo Cove")
  expect tab.count(css(".alert")) == 0

  saved = stored_save(tab) else panic("nothing was saved")
  damaged: Text = each(
    Text(saved.first_bytes(saved.size / 2)),
    saved.replace(`"floats_left":4`, `"floats_left":5`),
    saved.replace(`"hour":3`, `"hour":12`),
    saved.replace(`"stars":0`, `"stars":4`),
    saved.replace("visits", "bays"),
  )
  store_save(tab, damaged)
  reload(tab)
  expect tab.has_text(css(".alert"), "Your saved surveys couldn't be read")

  drop_in(tab, "Flint Pool")
  expect stock(tab) == "4 floats left" and tab.count(css(".alert")) == 0
  expect tab.stored(:local, "career.unread") == damaged
}

test "a save from the first release is read, and a drop that's now on land stays spent and listed" {
  set_time_limit(120s)
  drops: List<Release> = [release_at(28_000, 30_000, hour: 1), release_at(55_000, 24_000, hour: 7)]
  tab = open_bay(save: early_save([EarlyVisit { number: 1, drops, ruled_out: [5] }]))
  expect stock(tab) == "3 floats left" and tab.texts(css(".floats .buoy")) == ["1", "2"]
  expect tab.texts(css(".from")) == ["Aground", "Open water, hour 7"]
  expect tab.texts(css(".ruled-out")) == ["Flint Pool"]
}

test "each drop uses a float, even while the browser can't save" {
  set_time_limit(120s)
  tab = open_bay()
  drop_in(tab, "Abbot Hole")
  tab.set_storage_full(true)
  for cove in ["Beacon Hole", "Chapel Pool"] { drop_in(tab, cove) }
  expect stock(tab) == "2 floats left"

  tab.set_storage_full(false)
  drop_in(tab, "Dunlin Cove")
  reload(tab)
  expect stock(tab) == "1 float left" and tab.count(css(".news")) == 4
}

test "with its storage full the page says so and plays on, and a reload takes it all back" {
  set_time_limit(180s)
  tab = open_bay(chart_7, window: laptop)
  tab.set_storage_full(true)
  drop_in(tab, "Ember Cove")
  expect tab.is_visible("Your changes couldn't be saved on this device.")
  expect stock(tab) == "4 floats left"
  name_cove(tab, "Gorse Hole")
  expect total(tab) == "3" and tab.count(css(".verdict")) == 1
  reload(tab)
  expect stock(tab) == "5 floats left" and tab.count(css(".verdict")) == 0 and total(tab) == "0"
}

test "a tab that missed another's answer can't answer again, and its drop is a night drop" {
  set_time_limit(120s)
  tab = open_bay()
  store_save(tab, early_save([EarlyVisit { number: 1, answer: 5 }]), is_heard: false)
  drops = each(1, 0)
  if drops == 1 { drop_in(tab, "Echo Cove") } else { name_cove(tab, "Echo Cove") }
  reload(tab)
  expect tab.has_text(css(".verdict"), "You named Flint Pool")
  expect tab.count(css(".news")) == drops and total(tab) == "0"
}

fn says_redrawn(tab: BrowserTab) -> Bool { tab.has_text(css("body"), "has been redrawn") }

test "a right answer on the old chart 388 keeps its stars, and the new bay earns its own" {
  set_time_limit(300s)
  tab = open_bay("/?bay=388", save: early_save([EarlyVisit { number: 388, answer: 2, stars: 3 }]))
  expect not tab.is_visible("It was Dunlin Pool") and tab.count(css(".sheet-night")) == 0
  expect says_redrawn(tab) and stock(tab) == "5 floats left" and total(tab) == "3"

  drop_in(tab, "Dunlin Pool")
  reload(tab)
  expect stock(tab) == "4 floats left" and not says_redrawn(tab)

  name_cove(tab, "Dunlin Pool")
  expect total(tab) == "6"
  reload(tab)
  expect total(tab) == "6" and tab.is_visible("Yes, it's Dunlin Pool!")
}

test "a saved answer is shown just if this bay would give it the stars that it has" {
  set_time_limit(180s)
  tab = open_bay()
  for cove in 0..8 {
    for earned in 0..=3 {
      store_save(tab, early_save([EarlyVisit { number: 1, answer: cove, stars: earned }]))
      is_of_this_bay = earned == (if cove == 4 { 3 } else { 0 })
      expect tab.is_visible(css(".verdict")) == is_of_this_bay and total(tab) == "{earned}"
      if is_of_this_bay { expect tab.count(css(".won")) == earned }
    }
  }
}

test "an early save's surveys open as they were, if their stars fit, and opening saves nothing" {
  set_time_limit(180s)
  ember = puzzle.find(7).bay.coves[4]
  begun = EarlyVisit { number: 7, drops: [Release { spot: ember.mark, hour: 2 }] }
  save = early_save([EarlyVisit { number: 1, answer: 4, stars: 3 }, begun])
  tab = open_bay("/?bay=1", save: save)
  expect tab.is_visible("Yes, it's Echo Cove!") and not says_redrawn(tab)

  visit(tab, chart_7)
  expect stock(tab) == "4 floats left" and tab.texts(css(".from")) == ["Ember Cove, hour 2"]
  expect tab.texts(css(".news")) == ["Intake in tide 7, hour 9"] and not says_redrawn(tab)
  expect shown_kind(tab) == "Cove survey" and not can_switch(tab) and total(tab) == "3"
  expect tab.texts(css(".figure")) == ["1", "2", "3", "4", "5", "6"]
  expect tab.count(css(".haul, .hauls")) == 0
  expect stored_save(tab) == save
}

// Chart 1 has two drops and a cove ruled out, in some other bay. Chart 2 has one drop and its
// answer, in the bay that it is.
fn save_from_another_bay() -> Text {
  (bay, another) = (puzzle.find(2).bay, Edition { stamp: "another", nursery: 4, marks: [] })
  var made = Career()
  for cove in bay.coves[..2] {
    made.drop_float(1, another, cove.release(), :cove, bay.waters)
  }

  made.toggle_ruled_out(1, another, 5)
  made.drop_float(2, Edition.of(bay), bay.coves[2].release(), :cove, bay.waters)
  made.name_nursery(2, Edition.of(bay), 2)
  json.encode(made)
}

test "a survey that remembers another bay starts afresh, and the other charts' are kept" {
  set_time_limit(180s)
  tab = open_bay("/?bay=1", save: save_from_another_bay())
  expect says_redrawn(tab) and stock(tab) == "5 floats left" and total(tab) == "3"
  expect tab.count(css(".ruled-out, .news")) == 0

  turn_to(tab, "Next chart")
  expect tab.is_visible("Yes, it's Cockle Cove!") and tab.count(css(".news")) == 1
  expect not says_redrawn(tab)
}

test "a net survey of another bay keeps its six stars, and leaves either kind to choose" {
  set_time_limit(180s)
  another = Edition { stamp: "another", nursery: 6, marks: [] }
  var made = Career()
  made.drop_float(7, another, release_at(72_000, 40_000), :net, river(0.0))
  made.name_nursery(7, another, 6)
  tab = open_bay(chart_7, save: json.encode(made))
  expect says_redrawn(tab) and stock(tab) == "5 floats left" and total(tab) == "6"
  for title in ["Net survey", "Cove survey"] {
    tab.click(title)
    expect shown_kind(tab) == title
  }
}

test "a tab that missed a redrawing doesn't do it again" {
  set_time_limit(180s)
  save = save_from_another_bay()
  one = open_bay("/?bay=1", save: save)
  drop_in(one, "Abbot Hole")
  redrawn = stored_save(one) else panic("nothing was saved")
  one.close()

  other = open_bay("/?bay=2", save: save)
  store_save(other, redrawn, is_heard: false)
  turn_to(other, "Previous chart")
  expect stock(other) == "4 floats left"
    and not says_redrawn(other)
    and stored_save(other) == redrawn
}

test "a tab leaves alone a survey that another tab has since made in another bay" {
  set_time_limit(240s)
  (save, is_heard) = (save_from_another_bay(), each(true, false))
  tab = open_bay()
  store_save(tab, save, is_heard: is_heard)
  if not is_heard { drop_in(tab, "Abbot Hole") }
  expect tab.has_text(css(".alert"), "Reload the page") and tab.count(css(".chart, .news")) == 0

  turn_to(tab, "Next chart")
  tab.click("Previous chart")
  expect becomes_true(10s, () => tab.has_text(css(".alert"), "Reload the page"))
  expect tab.count(css(".chart, .news")) == 0 and stored_save(tab) == save

  reload(tab)
  expect says_redrawn(tab) and stock(tab) == "5 floats left"
}

test "a chart that was hidden for another tab's survey comes back whole" {
  set_time_limit(180s)
  tab = open_bay()
  zoom_in(tab, 1)
  store_save(tab, save_from_another_bay())
  expect tab.count(css(".chart")) == 0
  store_save(tab, none)
  expect zoom_of(tab) == 1.0
}

test "copying the link leaves the stars, the answer and the floats as they were" {
  set_time_limit(180s)
  tab = open_bay()
  drop_in(tab, "Echo Cove")
  name_cove(tab, "Echo Cove")
  tab.click("Copy a link to this bay")
  reload(tab)
  expect total(tab) == "3" and tab.is_visible("Yes, it's Echo Cove!")
  expect tab.texts(css(".from")) == ["Echo Cove, hour 3"]
}

test "each control that may change the save makes just its own change" {
  set_time_limit(180s)
  (save, bay) = (save_from_another_bay(), puzzle.find(1).bay)
  (opened, edition) = (json.decode<Career>(save), Edition.of(bay))
  var expected = copy opened
  tab = open_bay("/?bay=1", save: save)
  expect expected.redraw(1, edition, opened) and stored_save(tab) == json.encode(expected)

  drop_in(tab, "Flint Pool")
  expected.drop_float(1, edition, bay.coves[5].release(), :cove, bay.waters)
  expect stored_save(tab) == json.encode(expected)

  for label in ["Rule it out", "Put it back"] {
    tab.click(label)
    expected.toggle_ruled_out(1, edition, 5)
    expect stored_save(tab) == json.encode(expected)
  }

  name_cove(tab, "Echo Cove")
  expected.name_nursery(1, edition, 4)
  expect stored_save(tab) == json.encode(expected) and total(tab) == "6"
}

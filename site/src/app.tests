import test_tabs { becomes_true, css }
import ./playing {
  drop_in, name_cove, open_bay, reload, stock, store_save, stored_save, total, turn_to,
  wait_for_chart,
}
import ./rules/drift { Release }
import ./rules/early_saves { EarlyVisit, early_save }
import ./rules/fixtures { release_at }

with test_tabs

test "the address chooses the bay, and a bad one gives the first" {
  set_time_limit(120s)
  (address, title) = each(
    ("/?bay=2", "Chart 2 · Medusa Firth"),
    ("/?bay=-4", "Chart 1 · Moonwater Sound"),
    ("/?bay=kelp", "Chart 1 · Moonwater Sound"),
  )
  tab = open_bay(address)
  expect tab.is_visible(title)
}

test "a reload gives no floats back, and no second answer" {
  set_time_limit(120s)
  tab = open_bay()
  drop_in(tab, "Beacon Hole")
  reload(tab)
  expect stock(tab) == "4 floats left" and tab.texts(css(".news")) == ["Intake in tide 4, hour 4"]

  name_cove(tab, "Flint Pool")
  reload(tab)
  expect tab.is_visible("It was Echo Cove")
}

test "the next bay starts afresh, and the stars add up" {
  set_time_limit(120s)
  tab = open_bay()
  drop_in(tab, "Echo Cove")
  name_cove(tab, "Echo Cove")
  tab.click("Flint Pool")
  tab.type("Time", "300")
  turn_to(tab, "Next bay")
  expect stock(tab) == "5 floats left" and tab.is_disabled("Drop float")
  expect tab.is_visible("Name the nursery") and tab.count(css(".news")) == 0

  name_cove(tab, "Cockle Cove")
  expect total(tab) == "6"
  expect tab.texts(css(".clock")) == ["Tide 1, hour 0, high water"] and tab.is_visible("Pause")
  expect tab.has_text(css(".key"), "Choose another cove")
}

test "two tabs draw on the same five floats" {
  set_time_limit(120s)
  (one, other) = (open_bay(), open_bay())
  for cove in ["Abbot Hole", "Beacon Hole"] {
    one.click(cove)
    other.click(cove)
    one.click("Drop float")
    other.click("Drop float")
  }

  other.click("Flint Pool")
  drop_in(one, "Echo Cove")
  expect becomes_true(1s, () => stock(other) == "0 floats left")
  expect other.is_disabled("Drop float") and other.count(css(".news")) == 5
}

test "the link that's copied names the bay" {
  set_time_limit(120s)
  tab = open_bay()
  tab.click("Copy a link to this bay")
  expect (tab.copied() else "").ends_with("/?bay=1")
}

test "the page fits a phone, by day and by night, and its help opens and closes" {
  set_time_limit(120s)
  tab = open_bay()
  tab.resize(360, 740)
  tab.click("How to play")
  expect tab.is_visible("Eight coves, five floats")
  for rule in [
    "coves are closed", "sets the reports", "has a haul", "Stars are doubled", "costs no stars",
  ] {
    expect tab.has_text(css("dialog"), rule)
  }

  tab.click("To the chart")
  drop_in(tab, "Garnet Haven")
  expect not tab.overflows_horizontally(css("html"))
  name_cove(tab, "Garnet Haven")
  expect not tab.overflows_horizontally(css("html"))
}

test "Back, while a cove is being named, names nothing in either bay" {
  set_time_limit(180s)
  tab = open_bay("/?bay=2")
  turn_to(tab, "Previous chart")
  tab.click("Echo Cove")
  tab.click("This is the nursery")
  expect tab.is_visible("Name it")
  tab.back()
  wait_for_chart(tab)
  expect not tab.is_visible("Name it") and tab.is_visible("Cockle Cove")
  expect stock(tab) == "5 floats left" and total(tab) == "0"
}

test "a save that names a cove which doesn't exist is set aside, and the player is told" {
  set_time_limit(120s)
  tab = open_bay()
  name_cove(tab, "Echo Cove")
  saved = stored_save(tab) else panic("nothing was saved")
  store_save(tab, saved.replace(`"answer":4`, `"answer":8`))
  reload(tab)
  expect stock(tab) == "5 floats left"
  expect tab.has_text(css("body"), "Your saved surveys couldn't be read")
}

test "however a save is damaged, the player is told, and playing on keeps a copy of it" {
  set_time_limit(180s)
  tab = open_bay()
  drop_in(tab, "Echo Cove")
  expect tab.count(css(".alert")) == 0

  saved = stored_save(tab) else panic("nothing was saved")
  damaged: Text = each(
    Text(saved.first_bytes(saved.size / 2)),
    saved.replace(`"floats_left":4`, `"floats_left":5`),
    saved.replace(`"hour":3`, `"hour":12`),
    saved.replace(`"stars":0`, `"stars":4`),
    saved.replace("visits", "bays"),
  )
  store_save(tab, damaged)
  reload(tab)
  expect tab.has_text(css(".alert"), "Your saved surveys couldn't be read")

  drop_in(tab, "Flint Pool")
  expect stock(tab) == "4 floats left" and tab.count(css(".alert")) == 0
  expect tab.stored(:local, "career.unread") == damaged
}

test "a save from the first release is read, and a drop that's now on land stays spent and listed" {
  set_time_limit(120s)
  drops: List<Release> = [release_at(28_000, 30_000, hour: 1), release_at(55_000, 24_000, hour: 7)]
  tab = open_bay(save: early_save([EarlyVisit { number: 1, drops, ruled_out: [5] }]))
  expect stock(tab) == "3 floats left" and tab.texts(css(".floats .buoy")) == ["1", "2"]
  expect tab.texts(css(".from")) == ["Aground", "Open water, hour 7"]
  expect tab.texts(css(".ruled-out")) == ["Flint Pool"]
}

test "each drop uses a float, even while the browser can't save" {
  set_time_limit(120s)
  tab = open_bay()
  drop_in(tab, "Abbot Hole")
  tab.set_storage_full(true)
  for cove in ["Beacon Hole", "Chapel Pool"] { drop_in(tab, cove) }
  expect stock(tab) == "2 floats left"

  tab.set_storage_full(false)
  drop_in(tab, "Dunlin Cove")
  reload(tab)
  expect stock(tab) == "1 float left" and tab.count(css(".news")) == 4
}

test "a tab that missed another's answer can't answer again, and its drop is a night drop" {
  set_time_limit(120s)
  tab = open_bay()
  store_save(tab, early_save([EarlyVisit { number: 1, answer: 5 }]), is_heard: false)
  drops = each(1, 0)
  if drops == 1 { drop_in(tab, "Echo Cove") } else { name_cove(tab, "Echo Cove") }
  reload(tab)
  expect tab.has_text(css(".verdict"), "You named Flint Pool")
  expect tab.count(css(".news")) == drops and total(tab) == "0"
}

test "nothing panics under random clicks" {
  set_time_limit(300s)
  open_bay().run_random_steps(30)
}

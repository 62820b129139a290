import test_tabs { css, wait }
import ./playing {
  chart_7, drop_in, laptop, name_cove, night_clock, open_bay, stock, total, turn_to, visit,
  wait_for_chart, zoom_in, zoom_of,
}

with test_tabs

test "the example in README.md plays as it's written" {
  set_time_limit(180s)
  tab = open_bay(chart_7)
  expect tab.is_visible("Chart 7 · Pilgrim Sound")
  expect tab.texts(css(".clue strong")) == ["hours 8–10", "tides 4–6"]
  for cove in ["Ember Cove", "Gorse Hole"] {
    drop_in(tab, cove)
    wait(5s)
  }

  expect tab.texts(css(".news, .timing"))
    == ["Intake in tide 7, hour 9", "Too late", "Intake in tide 4, hour 9", "Fits the log"]
  for button in ["This is the nursery", "Name it"] { tab.click(button) }
  expect tab.is_visible("Yes, it's Gorse Hole!") and total(tab) == "3"
  expect tab.is_visible("You traced the swarm with 3 floats to spare.")
    and tab.is_visible("Next bay")
}

test "the address chooses the bay, and a bad one gives the first" {
  set_time_limit(120s)
  (address, title) = each(
    ("/?bay=2", "Chart 2 · Medusa Firth"),
    ("/?bay=-4", "Chart 1 · Moonwater Sound"),
    ("/?bay=kelp", "Chart 1 · Moonwater Sound"),
  )
  tab = open_bay(address)
  expect tab.is_visible(title)
}

test "with no chart in its address, the page opens the lowest one that has no answer" {
  set_time_limit(240s)
  tab = open_bay("/?bay=1", window: laptop)
  expect tab.is_visible("Next chart") and not tab.is_visible("Previous chart")
  name_cove(tab, "Echo Cove")
  visit(tab, "/?bay=3")
  name_cove(tab, "Auk Haven")
  expect tab.has_text(css(".verdict"), "You named Auk Haven")

  for address in ["/", "/?bay=0", "/?bay=1000000000"] {
    visit(tab, address)
    expect tab.is_visible("Chart 2 · Medusa Firth") and total(tab) == "3"
    tab.set_clipboard("")
    tab.click("Copy a link to this bay")
    expect (tab.copied() else "").ends_with("/?bay=2")
  }
}

test "the last chart has no next one, by day or in its verdict" {
  set_time_limit(120s)
  tab = open_bay("/?bay=999999999", window: laptop)
  expect tab.is_visible("Chart 999999999 · Saltbell Bay")
  expect tab.is_visible("Previous chart") and not tab.is_visible("Next chart")
  name_cove(tab, "Alder Hole")
  expect tab.is_visible("It was Brandy Haven")
  expect tab.is_visible("See the trials") and not tab.is_visible("Next bay")
}

test "a chart that's left and opened again has lost its zoom, its aim and its hour" {
  set_time_limit(180s)
  tab = open_bay(chart_7, window: laptop)
  tab.click("Gorse Hole")
  zoom_in(tab, 1)
  expect zoom_of(tab) == 2.0 and tab.value("Hour of the drop") == "3"
  for link in ["Next chart", "Previous chart"] { turn_to(tab, link) }
  expect zoom_of(tab) == 1.0 and tab.value("Hour of the drop") == "0"
  expect tab.is_visible("Name the nursery") and tab.is_disabled("Drop float")
}

test "the next bay starts afresh, and the stars add up" {
  set_time_limit(120s)
  tab = open_bay()
  drop_in(tab, "Echo Cove")
  name_cove(tab, "Echo Cove")
  tab.click("Flint Pool")
  tab.type("Time", "300")
  turn_to(tab, "Next bay")
  expect stock(tab) == "5 floats left" and tab.is_disabled("Drop float")
  expect tab.is_visible("Name the nursery") and tab.count(css(".news")) == 0

  name_cove(tab, "Cockle Cove")
  expect total(tab) == "6"
  expect night_clock(tab) == "Tide 1, hour 0, high water" and tab.is_visible("Pause")
  expect tab.has_text(css(".key"), "Choose another cove")
}

test "the link that's copied names the bay" {
  set_time_limit(120s)
  tab = open_bay()
  tab.click("Copy a link to this bay")
  expect (tab.copied() else "").ends_with("/?bay=1")
}

test "the page fits a phone, by day and by night, and its help opens and closes" {
  set_time_limit(120s)
  tab = open_bay()
  tab.resize(360, 740)
  tab.click("How to play")
  expect tab.is_visible("Eight coves, five floats")
  for rule in [
    "coves are closed", "sets the reports", "has a haul", "Stars are doubled", "costs no stars",
  ] {
    expect tab.has_text(css("dialog"), rule)
  }

  tab.click("To the chart")
  drop_in(tab, "Garnet Haven")
  expect not tab.overflows_horizontally(css("html"))
  name_cove(tab, "Garnet Haven")
  expect not tab.overflows_horizontally(css("html"))
}

test "Back, while a cove is being named, names nothing in either bay" {
  set_time_limit(180s)
  tab = open_bay("/?bay=2")
  turn_to(tab, "Previous chart")
  tab.click("Echo Cove")
  tab.click("This is the nursery")
  expect tab.is_visible("Name it")
  tab.back()
  wait_for_chart(tab)
  expect not tab.is_visible("Name it") and tab.is_visible("Cockle Cove")
  expect stock(tab) == "5 floats left" and total(tab) == "0"
}

test "nothing panics under random clicks" {
  set_time_limit(300s)
  open_bay().run_random_steps(30)
}

import test_tabs { BrowserTab, becomes_true, css }
import ../making/puzzle
import ../playing {
  advice, can_switch, chart_7, click_chart, drop_at, newest_toast, open_bay, open_net_survey,
  reload, shown_kind, stock, store_save, stored_save, turn_to,
}

with test_tabs

test "refused drops leave the kind open, and the first that's taken fixes and saves it" {
  set_time_limit(180s)
  intake = puzzle.find(7).bay.waters.intake.point()
  tab = open_net_survey()
  click_chart(tab, 35.432, 53.443)
  expect newest_toast(tab).contains("The coves are closed") and tab.is_disabled("Drop float")
  drop_at(tab, intake.x, intake.y, 0)
  expect newest_toast(tab).contains("would catch it at once")

  // A click is good only to a pixel, so survey.tests has the spot at exactly eight cells.
  drop_at(tab, 35.432, 45.6, 0)
  expect newest_toast(tab).contains("The coves are closed")
  expect stock(tab) == "5 floats left" and can_switch(tab) and stored_save(tab) is none

  drop_at(tab, 35.4, 45.0, 0)
  expect stock(tab) == "4 floats left" and not can_switch(tab)
  reload(tab)
  expect stock(tab) == "4 floats left" and shown_kind(tab) == "Net survey" and not can_switch(tab)
}

test "in a net survey, choosing a cove aims nothing, and ruling it out fixes nothing" {
  set_time_limit(120s)
  tab = open_net_survey()
  click_chart(tab, 72.0, 40.0)
  tab.type("Hour of the drop", "9")
  tab.click("Ember Cove")
  expect tab.is_disabled("Drop float") and tab.value("Hour of the drop") == "9"
  expect advice(tab).contains("Ember Cove is closed to floats")
  tab.click("Rule it out")
  tab.click("Cove survey")
  expect shown_kind(tab) == "Cove survey" and tab.texts(css(".ruled-out")) == ["Ember Cove"]

  tab.click("Ember Cove")
  expect tab.is_enabled("Drop float")
  tab.click("Net survey")
  expect tab.is_disabled("Drop float")
  reload(tab)
  expect shown_kind(tab) == "Cove survey" and can_switch(tab)
}

test "a fresh chart shows the kind that was last chosen, and not the last that was shown" {
  set_time_limit(180s)
  tab = open_bay("/?bay=1")
  expect shown_kind(tab) == "Cove survey"
  drop_at(tab, 55.0, 24.0, 0)
  turn_to(tab, "Next chart")
  tab.click("Net survey")
  turn_to(tab, "Previous chart")
  expect shown_kind(tab) == "Cove survey" and not can_switch(tab)
  turn_to(tab, "Next chart")
  expect shown_kind(tab) == "Net survey" and can_switch(tab)
}

test "a drop that's aimed before hearing of another tab's net survey is refused" {
  set_time_limit(180s)
  other = open_net_survey()
  drop_at(other, 72.0, 40.0, 7)
  save = stored_save(other)
  store_save(other, none)
  other.close()

  tab = open_bay(chart_7)
  tab.click("Ember Cove")
  store_save(tab, save, is_heard: false)
  expect shown_kind(tab) == "Cove survey"
  tab.click("Drop float")
  expect newest_toast(tab).contains("the other kind of survey") and tab.is_disabled("Drop float")
  expect stock(tab) == "4 floats left" and shown_kind(tab) == "Net survey"
  expect stored_save(tab) == save
}

test "a tab follows the kind that another fixes, and has to aim again, even in open water" {
  set_time_limit(240s)
  (fixed, chosen) = each(("Net survey", "Cove survey"), ("Cove survey", "Net survey"))
  (one, other) = (open_bay(), open_bay())
  one.click(chosen)
  click_chart(one, 55.0, 24.0)
  other.click(fixed)
  drop_at(other, 55.0, 24.0, 3)
  expect becomes_true(1s, () => shown_kind(one) == fixed) and not can_switch(one)
  expect one.has_text(css(".advice"), "Aim the float again")
  one.click("Drop float")
  expect stock(one) == "4 floats left"
  drop_at(one, 55.0, 24.0, 0)
  expect stock(one) == "3 floats left"
}

test "the advice in a net survey tells of hauls, and of when a float will report" {
  set_time_limit(120s)
  tab = open_net_survey()
  expect advice(tab).contains("Each report has a haul")
  click_chart(tab, 72.0, 40.0)
  tab.type("Hour of the drop", "7")
  expect advice(tab).contains("then every twelve, at hour 1.")
  tab.click("Drop float")
  expect advice(tab).contains("Lower hauls lead towards the nursery")
}

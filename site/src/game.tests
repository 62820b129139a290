import test_tabs { BrowserTab, css }
import ./playing { drop_in, name_cove, open_bay, open_saved, reload, stock, total }

with test_tabs

// A save from before surveys remembered their bays.
fn early_save(visits: [Text]) -> Text { `{"visits":[` + visits.join(",") + "]}" }

// A visit in such a save, in which a cove was named and no float was dropped.
fn answered(number: Int, cove: Int, earned: Int) -> Text {
  survey_text = `{"floats_left":5,"drops":[],"ruled_out":[],"answer":` + "{cove}}"
  "[{number}," + `{"notes":` + survey_text + `,"stars":` + "{earned}}]"
}

fn says_redrawn(tab: BrowserTab) -> Bool { tab.has_text(css("body"), "has been redrawn") }

test "a right answer on the old chart 388 keeps its stars, and the new bay earns its own" {
  set_time_limit(300s)
  tab = open_saved(early_save([answered(388, 2, 3)]), "/?bay=388")
  expect not tab.is_visible("It was Dunlin Pool") and tab.count(css(".sheet-night")) == 0
  expect says_redrawn(tab) and stock(tab) == "5 floats left" and total(tab) == "3"

  drop_in(tab, "Dunlin Pool")
  reload(tab)
  expect stock(tab) == "4 floats left" and not says_redrawn(tab)

  name_cove(tab, "Dunlin Pool")
  expect total(tab) == "6"
  reload(tab)
  expect total(tab) == "6" and tab.is_visible("Yes, it's Dunlin Pool!")
}

test "a saved answer is shown just if this bay would give it the stars that it has" {
  set_time_limit(180s)
  tab = open_bay()
  for cove in 0..8 {
    for earned in 0..=3 {
      tab.store(:local, "career", early_save([answered(1, cove, earned)]))
      is_of_this_bay = earned == (if cove == 4 { 3 } else { 0 })
      expect tab.is_visible(css(".verdict")) == is_of_this_bay and total(tab) == "{earned}"
      if is_of_this_bay { expect tab.count(css(".won")) == earned }
    }
  }
}

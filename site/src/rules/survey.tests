import ./chart { Chart, cell_count, columns }
import ./fixtures { release_at, river }

// The ten westernmost columns are land.
const coast = Chart { is_wet: List.filled_by(cell_count, cell => cell % columns >= 10) }
const waters = Waters { ..river(0.0), chart: coast }

fn after_drops(count: Int) -> Survey {
  var survey = Survey()
  for _ in 0..count { survey.drop_float(release_at(10_000, 500), waters) }
  survey
}

test "there are five floats and no sixth" {
  var survey = after_drops(5)
  expect survey.floats_left == 0 and survey.drops.size == 5
  expect survey.drop_float(release_at(20_000, 500), waters) fails Refusal.no_floats
}

test "a drop on land costs nothing" {
  var survey = Survey()
  expect survey.drop_float(release_at(9_999, 500), waters) fails Refusal.on_land
  expect survey == Survey()
}

test "a drop on the very rim of the intake's ring costs nothing, and the next spot out is taken" {
  var survey = Survey()
  expect survey.drop_float(release_at(60_000, 30_000), waters) fails Refusal.at_intake
  expect survey == Survey()
  survey.drop_float(release_at(59_999, 30_000), waters)
  expect survey.floats_left == 4
}

test "naming a cove ends the survey" {
  var survey = Survey()
  survey.name_nursery(2)
  survey.name_nursery(3)
  expect survey.answer == 2
  expect survey.drop_float(release_at(20_000, 500), waters) fails Refusal.closed
}

test "a cove can be ruled out and put back" {
  var survey = Survey()
  for cove in [4, 1, 4] { survey.toggle_ruled_out(cove) }
  expect survey.ruled_out == [1]
}

test "spare floats earn stars, but only for the right cove" {
  for used, stars in [3, 3, 3, 2, 2, 1] {
    var survey = after_drops(used)
    survey.name_nursery(2)
    expect survey.stars(2) == stars and survey.stars(3) == 0
  }
}

test "a saved survey can't bring extra floats" {
  saved = json.encode(after_drops(2))
  expect json.try_decode<Survey>(saved) == after_drops(2)
  expect json.try_decode<Survey>(saved.replace(`"floats_left":3`, `"floats_left":5`)) is none
}

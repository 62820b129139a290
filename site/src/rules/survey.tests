import ./chart { Chart, cell_count, columns }
import ./fixtures { release_at, river }

// The ten westernmost columns are land.
const coast = Chart { is_wet: List.filled_by(cell_count, cell => cell % columns >= 10) }
const waters = Waters { ..river(0.0), chart: coast }

fn after_drops(count: Int) -> Survey {
  var survey = Survey()
  for _ in 0..count {
    survey.drop_float(release_at(10_000, 500), :cove, waters, [])
  }

  survey
}

test "there are five floats and no sixth" {
  var survey = after_drops(5)
  expect survey.floats_left == 0 and survey.drops.size == 5
  expect survey.drop_float(
    release_at(20_000, 500),
    :cove,
    waters,
    [],
  ) fails Refusal.no_floats_by_day
}

test "a drop on land costs nothing" {
  var survey = Survey()
  expect survey.drop_float(release_at(9_999, 500), :cove, waters, []) fails Refusal.on_land
  expect survey == Survey()
}

test "a drop on the very rim of the intake's ring costs nothing, and the next spot out is taken" {
  var survey = Survey()
  expect survey.drop_float(release_at(60_000, 30_000), :cove, waters, []) fails Refusal.at_intake
  expect survey == Survey()
  survey.drop_float(release_at(59_999, 30_000), :cove, waters, [])
  expect survey.floats_left == 4
}

test "the first answer stands, and leaves the floats to be dropped" {
  var survey = Survey()
  survey.name_nursery(2)
  survey.name_nursery(3)
  expect survey.answer == 2
  for _ in 0..5 {
    survey.drop_float(release_at(20_000, 500), :cove, waters, [])
  }

  expect survey.answer == 2 and survey.floats_left == 0 and survey.drops.size == 5
  expect survey.drop_float(
    release_at(20_000, 500),
    :cove,
    waters,
    [],
  ) fails Refusal.no_floats_at_night
}

test "a cove can be ruled out and put back" {
  var survey = Survey()
  for cove in [4, 1, 4] { survey.toggle_ruled_out(cove) }
  expect survey.ruled_out == [1]
}

test "spare floats earn stars, but only for the right cove" {
  for used, stars in [3, 3, 3, 2, 2, 1] {
    var survey = after_drops(used)
    survey.name_nursery(2)
    expect survey.stars(2) == stars and survey.stars(3) == 0
  }
}

test "a saved survey can't bring extra floats" {
  saved = json.encode(after_drops(2))
  expect json.try_decode<Survey>(saved) == after_drops(2)
  expect json.try_decode<Survey>(saved.replace(`"floats_left":3`, `"floats_left":5`)) is none
}

const marks: List<Spot> = [Spot { x: 12_000, y: 50_000 }, Spot { x: 58_000, y: 30_000 }]

test "a net survey refuses a drop up to exactly eight cells from any mark, in a straight line" {
  (x, y, is_closed) = each(
    (12_000, 50_000, true),
    (12_000, 42_000, true),
    (12_000, 41_999, false),
    (53_200, 23_600, true),
    (53_199, 23_600, false),
  )
  var survey = Survey()
  if is_closed {
    expect survey.drop_float(release_at(x, y), :net, waters, marks) fails Refusal.near_cove
    expect survey == Survey()
  }

  survey.drop_float(release_at(x, y), if is_closed { :cove } else { :net }, waters, marks)
  expect survey.floats_left == 4
}

test "land and the intake's ring keep their own reasons, even near a mark" {
  var survey = Survey()
  expect survey.drop_float(release_at(9_999, 50_000), :net, waters, marks) fails Refusal.on_land
  expect survey.drop_float(release_at(61_000, 30_000), :net, waters, marks) fails Refusal.at_intake
}

test "the first drop fixes the kind, and ruling out doesn't" {
  (first, other) = each((Kind.cove, Kind.net), (Kind.net, Kind.cove))
  var survey = Survey()
  survey.toggle_ruled_out(2)
  expect survey.fixed_kind() is none
  survey.drop_float(release_at(20_000, 500), first, waters, marks)
  expect survey.drop_float(release_at(20_000, 500), other, waters, marks) fails Refusal.other_kind
  expect json.decode<Survey>(json.encode(survey)).fixed_kind() == first and survey.floats_left == 4
}

test "a net survey's stars are doubled, unless it had no drop" {
  for used, stars in [3, 6, 6, 4, 4, 2] {
    var survey = Survey()
    for _ in 0..used {
      survey.drop_float(release_at(20_000, 500), :net, waters, marks)
    }

    survey.name_nursery(2)
    expect survey.stars(2) == stars and survey.stars(3) == 0
  }
}

test "night drops leave the stars as they were, even once they've been saved" {
  (kind, by_day) = (each(Kind.cove, Kind.net), each(1..=4))
  var survey = Survey()
  for _ in 0..by_day {
    survey.drop_float(release_at(20_000, 500), kind, waters, marks)
  }

  survey.name_nursery(2)
  earned = survey.stars(2)
  for _ in by_day..5 {
    survey.drop_float(release_at(20_000, 500), kind, waters, marks)
    survey = json.decode<Survey>(json.encode(survey))
    expect survey.stars(2) == earned and survey.spared() == 5 - by_day
  }
}

test "an answer with no drop stays a cove survey's at night" {
  var survey = Survey()
  survey.name_nursery(2)
  expect survey.drop_float(release_at(20_000, 500), :net, waters, marks) fails Refusal.other_kind
  survey.drop_float(release_at(20_000, 500), :cove, waters, marks)
  expect survey.kind == :cove and survey.stars(2) == 3
}

test "land, the intake's ring and closed water are refused at night too" {
  var survey = Survey()
  survey.drop_float(release_at(20_000, 500), :net, waters, marks)
  survey.name_nursery(2)
  expect survey.drop_float(release_at(9_999, 500), :net, waters, marks) fails Refusal.on_land
  expect survey.drop_float(release_at(61_000, 30_000), :net, waters, marks) fails Refusal.at_intake
  expect survey.drop_float(release_at(12_000, 42_000), :net, waters, marks) fails Refusal.near_cove
  expect survey.floats_left == 4
}

test "a save can't have more night drops than drops, or any before its answer" {
  var survey = after_drops(2)
  if each(true, false) { survey.name_nursery(2) }
  for count in 0..=3 {
    saved = json.encode(survey).replace(`"night_drops":0`, `"night_drops":` + "{count}")
    is_lawful = count == 0 or (count <= 2 and survey.answer is not none)
    expect (json.try_decode<Survey>(saved) is not none) == is_lawful
  }
}

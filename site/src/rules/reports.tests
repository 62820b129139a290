import vectors { vec2 }
import ./fixtures { release_at, river }

test "a float reports at each high water, so a late drop reports sooner" {
  track = river(7.2).drift(release_at(40_000, 30_000, hour: 10))
  expect reports(track).map(spot => spot.x) == [41_200, 48_400, 55_600]
}

test "a battery lasts for ten reports" {
  track = river(0.0).drift(release_at(40_000, 30_000))
  expect reports(track).size == 10
  expect news(track, 719) == :drifting(10) and news(track, 720) == :battery_flat
}

test "only a float that's caught has a last leg, to the intake" {
  waters = river(7.2)
  caught = legs(waters.drift(release_at(50_000, 30_000)), waters.chart)
  expect caught == [
    Leg { route: [vec2(50.0, 30.0), vec2(57.2, 30.0)], end_tick: 72, tide: 1 },
    Leg { route: [vec2(57.2, 30.0), vec2(60.0, 30.0)], end_tick: 100, tide: none },
  ]
  lost = waters.drift(release_at(85_000, 30_000))
  expect legs(lost, waters.chart).size == 1 and news(lost, 100) == :lost(2)
}

test "an arrival isn't known until it happens" {
  track = river(7.2).drift(release_at(50_000, 30_000))
  expect news(track, 99) == :drifting(2)
  expect news(track, 100) == :arrived(TideTime { tide: 2, hour: 4 })
}

test "a leg isn't heard of until its report comes, or the float arrives" {
  waters = river(7.2)
  track = waters.drift(release_at(50_000, 30_000))
  voyage = Voyage { legs: legs(track, waters.chart), track }
  expect [0, 71, 72, 99, 100, 720].map(tick => voyage.heard(tick).size) == [0, 0, 1, 1, 2, 2]
}

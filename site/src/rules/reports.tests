import vectors { vec2 }
import ./fixtures { release_at, river }
import ./tide { Hour }

test "a float reports at each high water, so a late drop reports sooner" {
  track = river(7.2).drift(release_at(40_000, 30_000, hour: 10))
  expect reports(track, :cove).map(spot => spot.x) == [41_200, 48_400, 55_600]
}

test "a battery lasts for ten reports" {
  track = river(0.0).drift(release_at(40_000, 30_000))
  expect reports(track, :cove).size == 10
  expect news(track, 719) == :drifting(10) and news(track, 720) == :battery_flat
}

test "only a float that's caught has a last leg, to the intake" {
  waters = river(7.2)
  caught = legs(waters.drift(release_at(50_000, 30_000)), :cove, waters.chart)
  expect caught == [
    Leg { route: [vec2(50.0, 30.0), vec2(57.2, 30.0)], end_tick: 72, number: 1 },
    Leg { route: [vec2(57.2, 30.0), vec2(60.0, 30.0)], end_tick: 100, number: none },
  ]
  lost = waters.drift(release_at(85_000, 30_000))
  expect legs(lost, :cove, waters.chart).size == 1 and news(lost, 100) == :lost(2)
}

test "an arrival isn't known until it happens" {
  track = river(7.2).drift(release_at(50_000, 30_000))
  expect news(track, 99) == :drifting(2)
  expect news(track, 100) == :arrived(TideTime { tide: 2, hour: 4 })
}

test "a leg isn't heard of until its report comes, or the float arrives" {
  waters = river(7.2)
  track = waters.drift(release_at(50_000, 30_000))
  voyage = Voyage { legs: legs(track, :cove, waters.chart), track, kind: :cove }
  expect [0, 71, 72, 99, 100, 720].map(tick => voyage.heard(tick).size) == [0, 0, 1, 1, 2, 2]
}

test "in a net survey a float reports six hours after its drop, and then every twelve" (
  hour: Hour,
) {
  waters = river(7.2)
  track = waters.drift(release_at(40_000, 30_000, hour: hour))
  expect reports(track, :net).map(spot => spot.x) == [43_600, 50_800, 58_000]

  voyage = Voyage { legs: legs(track, :net, waters.chart), track, kind: :net }
  expect [35, 36, 107, 108].map(ticks => voyage.heard(6 * hour + ticks).size) == [0, 1, 1, 2]
}

test "in a net survey the battery lasts for ten reports, or nine from a drop after hour 6" {
  hour = each(0..12)
  track = river(0.0).drift(release_at(40_000, 30_000, hour: hour))
  expect reports(track, :net).size == (if hour <= 6 { 10 } else { 9 })
}

test "a float that's caught within six hours makes no report" {
  counts = [56_400, 56_500].map(x => reports(river(7.2).drift(release_at(x, 30_000)), :net).size)
  expect counts == [1, 0]
}

import vectors { vec2 }
import ../making/puzzle
import ./fixtures { release_at, river }
import ./tide { Hour }

test "a float reports at each high water, so a late drop reports sooner" {
  track = river(7.2).drift(release_at(40_000, 30_000, hour: 10))
  expect reports(track, :cove).map(spot => spot.x) == [41_200, 48_400, 55_600]
}

test "a battery lasts for ten reports" {
  track = river(0.0).drift(release_at(40_000, 30_000))
  expect reports(track, :cove).size == 10
  expect news(track, 719) == :drifting(10) and news(track, 720) == :battery_flat
}

test "only a float that's caught has a last leg, to the intake" {
  waters = river(7.2)
  caught = legs(waters.drift(release_at(50_000, 30_000)), :cove, waters.chart, [])
  expect caught == [
    Leg { route: [vec2(50.0, 30.0), vec2(57.2, 30.0)], end_tick: 72, number: 1, haul: none },
    Leg { route: [vec2(57.2, 30.0), vec2(60.0, 30.0)], end_tick: 100, number: none, haul: none },
  ]
  lost = waters.drift(release_at(85_000, 30_000))
  expect legs(lost, :cove, waters.chart, []).size == 1 and news(lost, 100) == :lost(2)
}

test "an arrival isn't known until it happens" {
  track = river(7.2).drift(release_at(50_000, 30_000))
  expect news(track, 99) == :drifting(2)
  expect news(track, 100) == :arrived(TideTime { tide: 2, hour: 4 })
}

test "a leg isn't heard of until its report comes, or the float arrives" {
  waters = river(7.2)
  track = waters.drift(release_at(50_000, 30_000))
  voyage = Voyage { legs: legs(track, :cove, waters.chart, []), track, kind: :cove }
  expect [0, 71, 72, 99, 100, 720].map(tick => voyage.heard(tick).size) == [0, 0, 1, 1, 2, 2]
}

test "in a net survey a float reports six hours after its drop, and then every twelve" (
  hour: Hour,
) {
  waters = river(7.2)
  track = waters.drift(release_at(40_000, 30_000, hour: hour))
  expect reports(track, :net).map(spot => spot.x) == [43_600, 50_800, 58_000]

  voyage = Voyage { legs: legs(track, :net, waters.chart, []), track, kind: :net }
  expect [35, 36, 107, 108].map(ticks => voyage.heard(6 * hour + ticks).size) == [0, 1, 1, 2]
}

test "in a net survey the battery lasts for ten reports, or nine from a drop after hour 6" {
  hour = each(0..12)
  track = river(0.0).drift(release_at(40_000, 30_000, hour: hour))
  expect reports(track, :net).size == (if hour <= 6 { 10 } else { 9 })
}

test "a float that's caught within six hours makes no report" {
  counts = [56_400, 56_500].map(x => reports(river(7.2).drift(release_at(x, 30_000)), :net).size)
  expect counts == [1, 0]
}

fn voyage_from(x: Int, y: Int, hour: Hour, kind: Kind, bay: Bay) -> Voyage {
  Voyage.of(release_at(1000 * x, 1000 * y, hour: hour), kind, bay) else panic("it's on land")
}

// Each report to the nearest cell, with its haul, and then the float's fate.
fn logbook(voyage: Voyage) -> (List<(F64, F64, Haul?)>, News) {
  lines = voyage.heard(720).filter(leg => leg.number is not none).map(leg => {
    at = leg.end()
    (at.x.round(), at.y.round(), leg.haul)
  })

  (lines, news(voyage.track, 720))
}

fn hauls(voyage: Voyage, tick: Size = 720) -> List<Haul> {
  voyage.heard(tick).filter_map(leg => leg.haul)
}

fn arrival(number: Int, hour: Hour) -> News { :arrived(TideTime { tide: number, hour }) }

test "each haul comes with its report, and the same drop has none in a cove survey" {
  set_time_limit(120s)
  bay = puzzle.find(7).bay
  (net, cove) = (voyage_from(72, 40, 7, :net, bay), voyage_from(72, 40, 7, :cove, bay))
  expect logbook(net).0 == [(60.0, 43.0, :empty), (52.0, 37.0, :tide(2)), (70.0, 22.0, :tide(3))]
  expect [77, 78, 149, 150, 221, 222].map(tick => hauls(net, tick: tick).size) == [0, 1, 1, 2, 2, 3]
  expect logbook(net).1 == arrival(4, 8) and cove.track == net.track and hauls(cove) == []
  expect cove.heard(720).map(leg => leg.end_tick)[..3] == [72, 144, 216]
}

test "a drop at hour 0 shows the ebb, and one at hour 6 the flood" {
  set_time_limit(120s)
  bay = puzzle.find(7).bay
  expect logbook(voyage_from(48, 30, 0, :net, bay)).0[0] == (30.0, 40.0, :empty)
  (lines, fate) = logbook(voyage_from(48, 30, 6, :net, bay))
  expect lines == [(66.0, 19.0, :tide(3))] and fate == arrival(2, 9)
}

test "a float that stays off the swarm's trail hauls nothing, for as long as it lasts" {
  set_time_limit(120s)
  bay = puzzle.find(7).bay
  for (hour, count) in [(6, 10), (7, 9)] {
    voyage = voyage_from(22, 42, hour, :net, bay)
    expect hauls(voyage) == List.filled(count, Haul.empty) and logbook(voyage).1 == :battery_flat
  }
}

test "a haul doesn't depend on its report's own time" {
  set_time_limit(120s)
  voyage = voyage_from(16, 30, 0, :net, puzzle.find(1).bay)
  expect hauls(voyage) == [:tide(1), :tide(4)] and logbook(voyage).1 == arrival(2, 11)
  expect hauls(voyage_from(58, 46, 0, :net, puzzle.find(7).bay)) == [:empty, :tide(9), :tide(2)]
}

import ./fixtures { river }

fn cove(x: Int, y: Int, hour: Hour = 0) -> Cove { Cove { name: "Cove", mark: Spot { x, y }, hour } }

// At this speed the water goes one and a half cells an hour, or 18 a tide.
const speed = 18.0

// Makes up the number with coves whose jellyfish all miss the intake.
fn eight(coves: [Cove]) -> List<Cove> { coves + List.filled(8 - coves.size, cove(90_000, 10_000)) }

// The river, with one cell of land whose east side is at x = 20,000 and whose top is at y = 30,000.
fn rocky_river() -> Waters {
  var waters = river(speed)
  waters.chart.is_wet[30 * 96 + 19] = false
  waters
}

test "a bay is kept when the other coves arrive at other times, or never" {
  coves = [cove(50_000, 30_000), cove(20_000, 30_000), cove(20_000, 10_000)]
  bay = Bay.keep(river(speed), eight(coves), 1) else panic("the bay was refused")
  expect bay.swarm.size == 400 and bay.log.arrivals.size == 400
  expect bay.trials.map(trial => trial.count(track => bay.log.clog.catches(track)))
    == [0, 20, 0, 0, 0, 0, 0, 0]
}

test "a bay is refused when a second cove matches too" {
  // This one is six cells nearer, but empties four hours later.
  twin = cove(26_000, 30_000, hour: 4)
  expect Bay.keep(river(speed), eight([cove(20_000, 30_000), twin]), each(0, 1)) is none
}

test "a bay is refused when its nursery's swarm never reaches the intake" {
  expect Bay.keep(river(speed), eight([cove(20_000, 10_000), cove(20_000, 50_000)]), 0) is none
}

test "a bay is refused with seven coves, or nine" {
  coves = eight([cove(20_000, 30_000)])
  expect Bay.keep(river(speed), coves[..7], 0) is none
  expect Bay.keep(river(speed), coves + [coves[7]], 0) is none
}

test "a bay is refused when some of another cove's trial would start ashore" {
  (nursery, cramped) = (cove(50_000, 30_000), cove(20_100, 30_500))
  expect 0 < bloom(rocky_river(), cramped, 20).size < 20
  expect Bay.keep(rocky_river(), eight([nursery, cramped]), 0) is none
  expect Bay.keep(river(speed), eight([nursery, cramped]), 0) is not none
}

test "a bay is refused when some of its swarm would start ashore, though its trial is whole" {
  nursery = cove(20_680, 30_500)
  expect bloom(rocky_river(), nursery, 20).size == 20
  expect bloom(rocky_river(), nursery, 400).size < 400
  expect Bay.keep(rocky_river(), eight([nursery]), 0) is none
  expect Bay.keep(river(speed), eight([nursery]), 0) is not none
}

test "a bloom starts round its cove's mark, at its cove's hour" {
  tracks = bloom(river(speed), cove(20_000, 30_000, hour: 3), 20)
  expect Set.of(tracks.map(track => track.release.spot)).size == 20
  for track in tracks {
    expect track.release.hour == 3
    expect track.release.spot.is_within(700, Spot { x: 20_000, y: 30_000 })
  }
}

test "a float that's dropped on a jellyfish follows it exactly" {
  bay = Bay.keep(river(speed), eight([cove(20_000, 30_000)]), 0) else panic("the bay was refused")
  expect bay.float_track(bay.swarm[123].release) == bay.swarm[123]
}

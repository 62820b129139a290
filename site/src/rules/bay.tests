import ./fixtures { release_at, river }

fn cove(x: Int, y: Int, hour: Hour = 0) -> Cove { Cove { name: "Cove", mark: Spot { x, y }, hour } }

// At this speed the water goes one and a half cells an hour, or 18 a tide.
const speed = 18.0

test "a bay is kept when the other coves arrive at other times, or never" {
  coves = [cove(50_000, 30_000), cove(20_000, 30_000), cove(20_000, 10_000)]
  bay = Bay.keep(river(speed), coves, 1) else panic("the bay was refused")
  expect bay.swarm.size == 400 and bay.log.arrivals.size == 400
  expect bay.trials.map(trial => trial.count(track => bay.log.clog.catches(track))) == [0, 20, 0]
}

test "a bay is refused when a second cove matches too" {
  // This one is six cells nearer, but empties four hours later.
  twin = cove(26_000, 30_000, hour: 4)
  expect Bay.keep(river(speed), [cove(20_000, 30_000), twin], each(0, 1)) is none
}

test "a bay is refused when its nursery's swarm never reaches the intake" {
  expect Bay.keep(river(speed), [cove(20_000, 10_000), cove(20_000, 50_000)], 0) is none
}

test "a bloom starts round its cove's mark, at its cove's hour" {
  tracks = bloom(river(speed), cove(20_000, 30_000, hour: 3), 20)
  expect Set.of(tracks.map(track => track.release.spot)).size == 20
  for track in tracks {
    expect track.release.hour == 3
    expect track.release.spot.is_within(700, Spot { x: 20_000, y: 30_000 })
  }
}

test "a float that's dropped on a jellyfish follows it exactly" {
  bay = Bay.keep(river(speed), [cove(20_000, 30_000)], 0) else panic("the bay was refused")
  expect bay.float_track(bay.swarm[123].release) == bay.swarm[123]
}

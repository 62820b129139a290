import ./fixtures { release_at, river }

// A track that's caught in the middle of this hour.
fn arriving(tide_number: Int, hour: Int) -> Track {
  tick = (tide_number - 1) * 72 + hour * 6 + 3
  river(3.6).drift(release_at(60_000 - 50 * tick, 30_000))
}

fn lost() -> Track { river(7.2).drift(release_at(80_000, 30_000)) }

test "the log has each arrival, and leaves out what never came" {
  log = IntakeLog.of([arriving(4, 7), lost(), arriving(2, 0)])
  expect log.arrivals == [TideTime { tide: 4, hour: 7 }, TideTime { tide: 2, hour: 0 }]
}

test "the clog is the busiest three hours of three tides, even at the log's very end" {
  middle = IntakeLog.of([arriving(1, 1), arriving(4, 5), arriving(6, 7)])
  expect middle.clog == Clog { first_tide: 4, first_hour: 5 }
  end = IntakeLog.of([arriving(1, 1), arriving(8, 9), arriving(10, 11)])
  expect end.clog == Clog { first_tide: 8, first_hour: 9 }
}

test "an arrival needs both the right tide and the right hour" {
  clog = Clog { first_tide: 4, first_hour: 5 }
  expect clog.catches(arriving(4, 5)) and clog.catches(arriving(6, 7))
  for track in [arriving(3, 6), arriving(7, 6), arriving(5, 4), arriving(5, 8), lost()] {
    expect not clog.catches(track)
  }
}

test "half of a trial isn't enough to match, and nor is an empty one" {
  log = IntakeLog.of([arriving(4, 5), arriving(6, 7)])
  expect log.matches([arriving(5, 6), arriving(5, 6), lost()])
  expect not log.matches([arriving(5, 6), lost()])
  expect not log.matches([])
}

test "the tally counts each hour's arrivals" {
  counts = IntakeLog.of([arriving(4, 7), arriving(5, 7), arriving(4, 7)]).tally()
  expect counts.size == 2 and counts.get(TideTime { tide: 4, hour: 7 }) == 2
}

import ../rules/edition { Edition }

test "a bay's number is enough to make it again, and the next one is different" {
  set_time_limit(120s)
  first = find(1)
  expect first.bay == find(1).bay
  expect first.bay.waters.chart != find(2).bay.waters.chart
}

test "a puzzle has several suspects, and the timing picks out its nursery" {
  set_time_limit(120s)
  kept = find(each(1..=6)).bay
  expect kept.trials.all(trial => trial.size == 20)
  arrivals = kept.coves.map(cove => (try kept.float_track(cove.release())).arrival())
  expect arrivals.size == 8 and arrivals.count(arrival => arrival is not none) >= 4

  (first_tide, first_hour) = (kept.log.clog.first_tide, kept.log.clog.first_hour)
  for index, arrival in arrivals {
    is_on_time =
      arrival is some(time) and 0 <= time.tide - first_tide < 3 and 0 <= time.hour - first_hour < 3
    expect is_on_time == (index == kept.nursery)
  }
}

// On the way to charts 1058, 1523 and 1550, the search meets a bay whose trial clogs the intake on
// two tides, but whose swarm does so on just one.
test "most of the swarm clogs the intake at one stage, on more than one tide" {
  set_time_limit(120s)
  log = find(each(1, 2, 3, 4, 5, 6, 1058, 1523, 1550)).bay.log
  clogged = log.arrivals.filter(time => log.clog.covers(time))
  expect clogged.size > 200 and Set.of(clogged.map(time => time.tide)).size >= 2
}

// On the way to each of these, the search meets a bay that's nearly good enough. For charts 12 and
// 45 too few of its swarm come during the clog, for 388 its swarm has only 381 jellyfish, and for
// 897 one of its trials is short.
test "the search passes over a bay with a thin clog, a short swarm or a short trial" {
  set_time_limit(120s)
  kept = find(each(12, 45, 388, 897)).bay
  expect kept.swarm.size == 400 and kept.trials.map(trial => trial.size) == [20; 8]
  expect kept.log.arrivals.count(time => kept.log.clog.covers(time)) > 200
}

// If this fails, these charts have been redrawn, and players' surveys of them will start afresh.
test "the numbered bays are the ones that were first released" {
  set_time_limit(120s)
  (number, nursery, clogged, cove_checksum) = each(
    (1, 4, 329, 370_905),
    (2, 2, 233, 362_639),
    (3, 1, 253, 361_031),
    (4, 0, 286, 365_667),
    (5, 1, 367, 369_577),
    (6, 6, 325, 362_849),
    (12, 3, 221, 411_748),
    (45, 5, 214, 338_225),
    (897, 1, 281, 326_660),
  )
  kept = find(number).bay
  expect kept.nursery == nursery
  expect kept.swarm.count(jellyfish => kept.log.clog.catches(jellyfish)) == clogged
  expect kept.coves.sum(cove => cove.mark.x + cove.hour) == cove_checksum
}

test "no float from a cove of chart 38 is lost at sea without leaving it" {
  set_time_limit(120s)
  kept = find(38).bay
  for cove in kept.coves {
    track = kept.float_track(cove.release()) else panic("it's on land")
    expect track.fate != :out_to_sea or not track.end().is_within(6000, cove.mark)
  }
}

test "the nursery of chart 72 leads the next cove by at least four" {
  set_time_limit(120s)
  kept = find(72).bay
  fitting = kept.trials.map(trial => trial.count(track => kept.log.clog.catches(track))).sorted()
  expect fitting[7] - fitting[6] >= 4
}

test "the biggest bubble on the log of chart 185 is in the clog" {
  set_time_limit(120s)
  log = find(185).bay.log
  biggest = log.arrivals.max_by(time => log.arrivals.count(other => other == time))
  expect biggest is some(time) and log.clog.covers(time)
}

test "the twelve poor bays of the first 300 charts give way to the ones that were released" {
  set_time_limit(180s)
  (number, poor_stamp, stamp) = each(
    (38, "a4695a99f696a993", "f4ec496204620be8"),
    (85, "0582a07a4c9dc0c5", "90a7aca64eef07b8"),
    (106, "f75a05b15c3dbd8d", "d32672b24f782569"),
    (114, "f0b3a8e83581f3e9", "3c52210f2ad036e6"),
    (131, "1b70106e8780d59e", "85fa897bc30e966c"),
    (72, "cabc95c482dfe6de", "2366d6b29b9bf995"),
    (190, "753aea1d8dd20293", "b6d774f1922cfba1"),
    (192, "700fc30c5489e5ec", "f7d10c713bead6fe"),
    (247, "115d59773a919875", "e861ffe1af7e5e03"),
    (98, "d779f35dd7c8d9e4", "1c64cc0e353135db"),
    (185, "66fb56e2a8c41f77", "f3d639cc236c4a45"),
    (242, "806afe22d77812fa", "9983145966d8162e"),
  )
  edition = Edition.of(find(number).bay)
  expect edition.stamp != poor_stamp and edition.stamp == stamp
}

test "a bay stays with a lead of just four, a tied busiest hour, or a mark just clear of the sea" {
  set_time_limit(120s)
  (number, stamp) =
    each((149, "efe96072ee8dda9e"), (245, "4b3a7177c3c0bbc4"), (219, "56a957fe4fb0262a"))
  expect Edition.of(find(number).bay).stamp == stamp
}

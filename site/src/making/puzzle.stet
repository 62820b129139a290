// Makes random bays until one of them is a fair puzzle, and an interesting one.
import random { Rng }
import ../rules/bay { Bay, Cove, bloom, trial_size }
import ../rules/chart { Spot, cell_size }
import ../rules/drift { Track, Waters }
import ../rules/intake_log { IntakeLog }
import ../rules/routes
import ./circulation
import ./layout { Layout }
import ./names
import ./shapes { between }
import ./terrain { Terrain }

// A shorter journey than this would be over before it had gone anywhere.
const fewest_tides = 4

// With this many coves sending floats to the intake, it's the timing that tells them apart.
const fewest_suspects = 4

// A float from a mark that's this near the sea can be lost without leaving its cove.
const sea_room = 6 * cell_size

// A nursery whose trial wins by fewer jellyfish than this convinces nobody.
const least_lead = 4

const tries_per_layout = 8

pub data Puzzle { sketch: Layout, ground: Terrain, bay: Bay }

// The same number always gives the same puzzle.
pub fn find(number: Size) -> Puzzle {
  claim is_fair(result.bay)
  claim is_sheltered(result.bay) and has_clear_winner(result.bay) and peaks_in_clog(result.bay.log)

  // The land that things drift round is made from the very ground that's drawn.
  claim result.bay.waters.chart == result.ground.chart()

  // The jellyfish keep coming, so the clog has some on at least two of its tides.
  claim any one in result.bay.log.arrivals {
    any other in result.bay.log.arrivals {
      one.tide != other.tide
        and result.bay.log.clog.covers(one)
        and result.bay.log.clog.covers(other)
    }
  }

  var attempt = 0
  loop {
    var rng = random.stream(number, attempt)
    if propose(edit rng) is some(found) and is_worth_playing(found.bay) { return found }
    attempt += 1
  }
}

// A new rule goes here. In `Bay.keep` it would alter the tries that lead to good bays, and so
// redraw charts that keep it.
fn is_worth_playing(kept: Bay) -> Bool {
  is_fair(kept)
    and clog_repeats(kept.log)
    and is_sheltered(kept)
    and has_clear_winner(kept)
    and peaks_in_clog(kept.log)
}

// A float never misleads a player who drops it on a cove's mark at that cove's hour. It arrives
// during the clog if the cove is the nursery, and otherwise it doesn't.
fn is_fair(kept: Bay) -> Bool {
  claim result
    == every i in 0..kept.coves.size { float_matches(kept, kept.coves[i]) == (i == kept.nursery) }

  for index, cove in kept.coves {
    if float_matches(kept, cove) != (index == kept.nursery) { return false }
  }

  true
}

fn float_matches(kept: Bay, cove: Cove) -> Bool {
  kept.float_track(cove.release()) is some(track) and kept.log.clog.catches(track)
}

// A nursery is chosen by its trial, whose busiest hours needn't be those of the whole swarm.
fn clog_repeats(log: IntakeLog) -> Bool {
  first = log.arrivals.first_where(time => log.clog.covers(time)) else return false
  log.arrivals.any(time => log.clog.covers(time) and time.tide != first.tide)
}

// No cove's mark is within six cells of any water where a float is lost at sea.
fn is_sheltered(kept: Bay) -> Bool {
  claim result == every cove in kept.coves { not kept.waters.chart.has_sea_within(6000, cove.mark) }

  not kept.coves.any(cove => kept.waters.chart.has_sea_within(sea_room, cove.mark))
}

// At least four more of the nursery's trial fit the log than of any other cove's.
fn has_clear_winner(kept: Bay) -> Bool {
  spec best = kept.trials[kept.nursery].count(track => kept.log.clog.catches(track))
  claim result == every i in 0..kept.trials.size {
    i == kept.nursery or kept.trials[i].count(track => kept.log.clog.catches(track)) <= best - 4
  }

  for cove in 0..kept.coves.size {
    lead = kept.on_time(kept.nursery) - kept.on_time(cove)
    if cove != kept.nursery and lead < least_lead { return false }
  }

  true
}

// Some hour of the clog is as busy as any on the log.
fn peaks_in_clog(log: IntakeLog) -> Bool {
  claim result == any peak in log.arrivals {
    log.clog.covers(peak) and every time in log.arrivals {
      log.arrivals.count(other => other == time) <= log.arrivals.count(other => other == peak)
    }
  }

  counts = log.tally()
  counts.any((peak, most) => log.clog.covers(peak) and counts.all((_, count) => count <= most))
}

fn propose(edit rng: Rng) -> Puzzle? {
  sketch = Layout.random(edit rng)
  ground = sketch.terrain()
  (coast, intake) = (ground.chart(), Spot.near(sketch.intake))
  if not routes.is_one_body(coast, intake) { return none }

  waters = Waters {
    currents: circulation.random_currents(edit rng, sketch, coast),
    chart: coast,
    intake,
  }

  Puzzle { bay: try seed_coves(edit rng, sketch, waters), sketch, ground }
}

// Currents are slow to work out, so each set gets several tries, with new marks and hours.
fn seed_coves(edit rng: Rng, sketch: Layout, waters: Waters) -> Bay? {
  for _ in 0..tries_per_layout {
    coves = name_coves(edit rng, sketch)
    nursery = choose_nursery(waters, coves) else continue
    if Bay.keep(waters, coves, nursery) is some(kept) { return kept }
  }

  none
}

// Each cove empties at some hour of the ebb.
fn name_coves(edit rng: Rng, sketch: Layout) -> List<Cove> {
  List.filled_by(sketch.inlets.size, index => {
    inlet = sketch.inlets[index]
    mark = Spot.near(inlet.pool.middle - inlet.heading() * between(edit rng, 0.0, 2.0))
    Cove { name: names.cove_name(edit rng, index), mark, hour: rng.below(6) }
  })
}

// Of the coves whose swarms would make a good log, this gives the farthest from the intake.
fn choose_nursery(waters: Waters, coves: [Cove]) -> Size? {
  var promising = List<Size>(), suspects = 0
  for index, cove in coves {
    if not waters.chart.is_water(cove.mark) { return none }
    arrival = waters.drift(cove.release()).arrival() else continue
    suspects += 1
    if arrival.tide >= fewest_tides and keeps_clogging(bloom(waters, cove, trial_size)) {
      promising.push(index)
    }
  }

  if suspects < fewest_suspects { return none }
  promising.max_by(index => (coves[index].mark.point() - waters.intake.point()).length())
}

// Most of the jellyfish come at one stage of the tide, and they do so on more than one tide.
fn keeps_clogging(trial: [Track]) -> Bool {
  log = IntakeLog.of(trial)
  clogged = log.arrivals.filter(time => log.clog.covers(time))
  worst_tide = clogged.map(time => clogged.count(other => other.tide == time.tide)).max() else 0
  log.matches(trial) and clogged.size - worst_tide >= trial.size / 5
}

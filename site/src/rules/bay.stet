// A bay that's fit to be a puzzle, because just one of its coves explains the intake's log.
import vectors { vec2 }
import ./chart { Spot }
import ./drift { Release, Track, Waters, stays_afloat }
import ./intake_log { IntakeLog }
import ./tide { Hour }

pub const cove_count = 8
pub const swarm_size = 400
pub const trial_size = 20

// Jellyfish start within this many cells of their cove's mark.
const bloom_radius = 0.7

// Turning by this angle from one jellyfish to the next spreads them evenly, like a sunflower's
// seeds.
const golden_angle = 2.399963229728653

// Whatever lives in a cove sets out from around its `mark`, at the `hour` when the cove empties.
pub data Cove { name: Text, mark: Spot, hour: Hour }

pub fn Cove.release(self) -> Release { Release { spot: @mark, hour: @hour } }

// Lets `count` jellyfish go from a cove. Any that would start ashore are left out.
pub fn bloom(waters: Waters, cove: Cove, count: Size) -> List<Track> {
  claim every track in result { rides(track, waters) and track.release.hour == cove.hour }

  var tracks = List<Track>()
  for index in 0..count {
    release = Release { spot: scatter(cove.mark, index, count), hour: cove.hour }
    if waters.chart.is_water(release.spot) { tracks.push(waters.drift(release)) }
  }

  tracks
}

fn scatter(middle: Spot, index: Int, count: Int) -> Spot {
  angle = golden_angle * F64(index)
  distance = bloom_radius * (F64(index) / F64(count)).sqrt()
  Spot.near(middle.point() + vec2(angle.cos(), angle.sin()) * distance)
}

// The track is just what these waters do with its release, and it never crosses land.
pub spec fn rides(track: Track, waters: Waters) -> Bool {
  waters.chart.is_water(track.release.spot)
    and track == waters.drift(track.release)
    and stays_afloat(track.path, waters.chart)
}

// `trials` has a trial release for each cove, and `swarm` is the whole bloom from the nursery.
pub type Bay {
  pub readonly waters: Waters,
  pub readonly coves: List<Cove>,
  pub readonly nursery: Size,
  pub readonly swarm: List<Track>,
  pub readonly log: IntakeLog,
  pub readonly trials: List<List<Track>>,
}
  claim @nursery < @coves.size and @trials.size == @coves.size
  // A bay has eight coves, and no jellyfish is missing from its swarm or from a trial.
  claim @coves.size == 8 and @swarm.size == 400
  claim every trial in @trials { trial.size == 20 }
  // The log is the record of the very swarm that the player watches.
  claim @swarm == bloom(@waters, @coves[@nursery], swarm_size) and @log == IntakeLog.of(@swarm)
  claim every jellyfish in @swarm { rides(jellyfish, @waters) }
  // Most of the swarm comes during the clog.
  claim @swarm.count(jellyfish => @log.clog.catches(jellyfish)) > 200
  // Every cove has been tried, and the nursery is the only one that matches.
  claim every i in 0..@coves.size { @trials[i] == bloom(@waters, @coves[i], trial_size) }
  claim every i in 0..@coves.size { @log.matches(@trials[i]) == (i == @nursery) }

// Tries every cove against the log of the nursery's swarm. It's the only way to make a Bay.
pub fn Bay.keep(waters: Waters, coves: [Cove], nursery: Size) -> Bay? {
  require nursery < coves.size

  // A bay is refused only if it breaks one of the rules above.
  spec jellyfish = bloom(waters, coves[nursery], 400)
  spec record = IntakeLog.of(jellyfish)
  spec has_one_match = every i in 0..coves.size {
    tried = bloom(waters, coves[i], 20)
    tried.size == 20 and record.matches(tried) == (i == nursery)
  }

  claim (result is not none)
    == (coves.size == 8 and jellyfish.size == 400 and record.matches(jellyfish) and has_one_match)

  claim if result is some(kept) {
    identical(kept.waters, waters) and kept.coves == coves and kept.nursery == nursery
  }

  if coves.size != cove_count { return none }

  swarm = bloom(waters, coves[nursery], swarm_size)
  log = IntakeLog.of(swarm)

  // A small trial can be lucky, so the whole swarm has to keep to the clog as well.
  if swarm.size != swarm_size or not log.matches(swarm) { return none }

  trials = coves.map(cove => bloom(waters, cove, trial_size))
  for index, trial in trials {
    if trial.size != trial_size or log.matches(trial) != (index == nursery) { return none }
  }

  Bay { waters, coves, nursery, swarm, log, trials }
}

pub fn Bay.marks(self) -> List<Spot> { @coves.map(cove => cove.mark) }

// How many of a cove's trial jellyfish fit the log.
pub fn Bay.on_time(self, cove: Size) -> Int {
  @trials[cove].count(track => @log.clog.catches(track))
}

// Where a float goes, or none if it would start on land.
pub fn Bay.float_track(self, drop: Release) -> Track? {
  claim (result is not none) == @waters.chart.is_water(drop.spot)
  claim if result is some(track) { track.release == drop and rides(track, @waters) }

  // A float that starts with a jellyfish stays with it to the end.
  claim every jellyfish in @swarm {
    if jellyfish.release == drop { result == jellyfish }
  }

  if @waters.chart.is_water(drop.spot) { @waters.drift(drop) } else { none }
}

// How the water carries things. A float and a jellyfish are both just a Release, and only
// `Waters.drift` can make a Track, so nothing here can tell one from the other.
import json { Json }
import ./chart { Chart, Point, Spot, Stride, cell_size }
import ./currents { Currents }
import ./tide { Hour, TideTime, last_tick, ticks_per_hour, ticks_per_tide }

// The intake's screens catch whatever comes this close.
pub const intake_reach = 2500

pub data Waters { chart: Chart, currents: Currents, intake: Spot }

pub fn Waters.is_at_intake(self, spot: Spot) -> Bool { spot.is_within(intake_reach, @intake) }

// Something that's put in the water, at an hour of the first tide.
pub data Release { spot: Spot, hour: Hour }
pub Release is Json

pub fn Release.tick(self) -> Size { @hour * ticks_per_hour }

pub type Fate = caught | out_to_sea | adrift

// `path` has a spot for each tick, from the release until the fate.
pub type Track {
  pub readonly release: Release,
  pub readonly path: List<Spot>,
  pub readonly fate: Fate,
}
  claim 1 <= @path.size <= last_tick + 1 - @release.tick()

// Every spot of the path is in water, and so is all that lies between one spot and the next.
pub spec fn stays_afloat(path: [Spot], coast: Chart) -> Bool {
  (every spot in path { coast.is_water(spot) })
    and (every i in 1..path.size { coast.is_clear(path[i - 1], path[i]) })
}

// Follows a release until it's caught, it leaves the chart or time runs out.
pub fn Waters.drift(self, release: Release) -> Track {
  proved require @chart.is_water(release.spot)
  claim result.release == release and result.path[0] == release.spot
  claim stays_afloat(result.path, @chart)

  // Each step is what the currents do at that stage of the tide.
  claim every i in 1..result.path.size {
    result.path[i] == @carry(result.path[i - 1], F64(6 * release.hour + i - 1))
  }

  // It ends for the reason that's given, and never drifts on past the intake or back from the sea.
  claim match result.fate {
    :caught => result.end().is_within(intake_reach, @intake) and result.end_tick() < 720
    :out_to_sea => chart.is_on_edge(result.end().cell())
    :adrift => result.end_tick() == 720
  }

  claim if release.spot.is_within(intake_reach, @intake) { result.fate == :caught }
  claim every passed in result.path[..result.path.size - 1] {
    not passed.is_within(intake_reach, @intake) and not chart.is_on_edge(passed.cell())
  }

  var spot = release.spot
  var path: List<Spot> = [spot]
  for tick in release.tick()..last_tick {
    // The path so far is afloat, and each carry adds one more clear step to its end.
    invariant path.size == tick - release.tick() + 1 and stays_afloat(path, @chart)
    invariant path[0] == release.spot and path[path.size - 1] == spot

    if @is_at_intake(spot) { return Track { release, path, fate: :caught } }
    if chart.is_on_edge(spot.cell()) { return Track { release, path, fate: :out_to_sea } }
    spot = @carry(spot, F64(tick))
    path.push(spot)
  }

  Track { release, path, fate: :adrift }
}

// Moves for one tick, at the speed that's found halfway. The speed at the start would fling things
// out of every eddy.
pub fn Waters.carry(self, from: Spot, tick: F64) -> Spot {
  proved require @chart.is_water(from)
  claim @chart.is_water(result) and @chart.is_clear(from, result)

  first = @currents.at(from, tick) / 2.0
  halfway = @chart.slide(from, stride(first.x), stride(first.y))
  second = @currents.at(halfway, tick + 0.5)
  @chart.slide(from, stride(second.x), stride(second.y))
}

fn stride(cells_a_tide: F64) -> Stride {
  (cells_a_tide * F64(cell_size) / F64(ticks_per_tide)).round()
    .to_int_clamped(-cell_size, cell_size)
}

pub fn Track.end_tick(self) -> Size { @release.tick() + @path.size - 1 }

pub fn Track.end(self) -> Spot { @path[@path.size - 1] }

// When it reached the intake, if it did.
pub fn Track.arrival(self) -> TideTime? {
  claim (result is not none) == (@fate == :caught)
  claim if result is some(time) {
    (time.tide - 1) * 12 + time.hour == @release.hour + (@path.size - 1) / 6
  }

  if @fate == :caught { tide.time_at(@end_tick()) } else { none }
}

// Where to draw it at a moment between ticks. It waits at its start and stays at its end.
pub fn Track.point_at(self, tick: F64) -> Point {
  last = @path.size - 1
  steps = (tick - F64(@release.tick())).clamp(0.0, F64(last))
  index = steps.to_int_clamped(0, last)
  @path[index].point().mix(@path[min(index + 1, last)].point(), steps - F64(index))
}

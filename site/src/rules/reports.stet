// The little that a float tells the player: where it is at each high water, and how it ended up.
import ./bay { Bay }
import ./chart { Chart, Point, Spot }
import ./drift { Release, Track }
import ./routes
import ./tide { TideTime, ticks_per_tide }

// A float reports once a tide, as that tide ends, and each report is where it really was.
pub fn reports(track: Track) -> List<Spot> {
  claim result.size == track.end_tick() / 72
  claim every i in 0..result.size {
    result[i] == track.path[72 * (i + 1) - 6 * track.release.hour]
  }

  List.filled_by(track.end_tick() / ticks_per_tide, index => {
    track.path[ticks_per_tide * (index + 1) - track.release.tick()]
  })
}

// A line on the chart that's learned of at `end_tick`. It ends at the report for `tide`, or else at
// the intake. Its `route` is only a short way through the water, and not the way that the float
// went.
pub data Leg { route: List<Point>, end_tick: Int, tide: Int? }

pub data Voyage { track: Track, legs: List<Leg> }

pub fn Voyage.of(drop: Release, kept: Bay) -> Voyage? {
  claim (result is none) == (kept.float_track(drop) is none)
  claim if result is some(voyage) { kept.float_track(drop) == voyage.track }

  track = try kept.float_track(drop)
  Voyage { legs: legs(track, kept.waters.chart), track }
}

fn legs(track: Track, coast: Chart) -> List<Leg> {
  var found = List<Leg>(), from = track.release.spot
  for index, to in reports(track) {
    route = routes.between(from, to, coast)
    found.push(Leg { route, end_tick: (index + 1) * ticks_per_tide, tide: index + 1 })
    from = to
  }

  if track.fate == :caught {
    route = routes.between(from, track.end(), coast)
    found.push(Leg { route, end_tick: track.end_tick(), tide: none })
  }

  found
}

pub type News = drifting(tide: Int) | arrived(TideTime) | lost(tide: Int) | battery_flat

// What's known of a float by some tick.
pub fn news(track: Track, tick: Size) -> News {
  if tick < track.end_tick() { return :drifting(tide.time_at(tick).tide) }

  end = tide.time_at(track.end_tick())
  match track.fate {
    :caught => :arrived(end)
    :out_to_sea => :lost(end.tide)
    :adrift => :battery_flat
  }
}

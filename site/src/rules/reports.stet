// The little that a float tells the player: where it is at each high water, and how it ended up.
import ./bay { Bay }
import ./chart { Chart, Point, Spot }
import ./drift { Release, Track }
import ./routes
import ./tide { TideTime, ticks_per_tide }

// A float reports once a tide, as that tide ends, and each report is where it really was.
pub fn reports(track: Track) -> List<Spot> {
  claim result.size == track.end_tick() / 72
  claim every i in 0..result.size {
    result[i] == track.path[72 * (i + 1) - 6 * track.release.hour]
  }

  List.filled_by(track.end_tick() / ticks_per_tide, index => {
    track.path[ticks_per_tide * (index + 1) - track.release.tick()]
  })
}

// A line on the chart that's learned of at `end_tick`. It ends at the report for `tide`, or else at
// the intake. Its `route` is only a short way through the water, and not the way that the float
// went.
pub data Leg { route: List<Point>, end_tick: Int, tide: Int? }

spec fn Leg.joins(self, from: Spot, to: Spot) -> Bool {
  @route.size >= 2
    and identical(@route[0], from.point())
    and identical(@route[@route.size - 1], to.point())
}

// Where a float was last heard of, once this many tides have ended.
spec fn last_heard(track: Track, tides: Int) -> Spot {
  require 0 <= tides <= reports(track).size

  if tides == 0 { track.release.spot } else { reports(track)[tides - 1] }
}

pub type Voyage { pub readonly track: Track, pub readonly legs: List<Leg> }
  // There's a leg to each report, which is learned of at that high water.
  claim @legs.size == reports(@track).size + (if @track.fate == :caught { 1 } else { 0 })
  claim every i in 0..reports(@track).size {
    @legs[i].tide == i + 1
      and @legs[i].end_tick == 72 * (i + 1)
      and @legs[i].joins(last_heard(@track, i), reports(@track)[i])
  }
  // A float that's caught has one more, which is learned of as it arrives.
  claim if @track.fate == :caught {
    leg = @legs[@legs.size - 1]
    leg.tide is none
      and leg.end_tick == @track.end_tick()
      and leg.joins(last_heard(@track, @legs.size - 1), @track.end())
  }

pub fn Voyage.of(drop: Release, kept: Bay) -> Voyage? {
  claim (result is none) == (kept.float_track(drop) is none)
  claim if result is some(voyage) { kept.float_track(drop) == voyage.track }

  // A leg is made from its two ends and the chart, so it can't give away the track between them.
  claim if result is some(voyage) {
    every i in 0..voyage.legs.size {
      to = reports(voyage.track).get(i) else voyage.track.end()
      guess = routes.between(last_heard(voyage.track, i), to, kept.waters.chart)
      identical(voyage.legs[i].route, guess)
    }
  }

  track = try kept.float_track(drop)
  Voyage { legs: legs(track, kept.waters.chart), track }
}

fn legs(track: Track, coast: Chart) -> List<Leg> {
  var found = List<Leg>(), from = track.release.spot
  for index, to in reports(track) {
    route = routes.between(from, to, coast)
    found.push(Leg { route, end_tick: (index + 1) * ticks_per_tide, tide: index + 1 })
    from = to
  }

  if track.fate == :caught {
    route = routes.between(from, track.end(), coast)
    found.push(Leg { route, end_tick: track.end_tick(), tide: none })
  }

  found
}

// The legs that have been learned of by some tick.
pub fn Voyage.heard(self, tick: Size) -> List<Leg> {
  claim identical(result, @legs.filter(leg => leg.end_tick <= tick))

  // No report comes before its high water, and no arrival before it happens.
  claim every leg in result {
    if leg.tide is some(number) { 72 * number <= tick } else { @track.end_tick() <= tick }
  }

  @legs.filter(leg => leg.end_tick <= tick)
}

pub type News = drifting(tide: Int) | arrived(TideTime) | lost(tide: Int) | battery_flat

// What's known of a float by some tick.
pub fn news(track: Track, tick: Size) -> News {
  spec is_over = tick >= track.end_tick()
  claim match result {
    :drifting(number) => not is_over and number == tick / 72 + 1
    :arrived(time) => is_over and track.arrival() == time
    :lost(number) => is_over and track.fate == :out_to_sea and number == reports(track).size + 1
    :battery_flat => is_over and track.fate == :adrift
  }

  if tick < track.end_tick() { return :drifting(tide.time_at(tick).tide) }

  end = tide.time_at(track.end_tick())
  match track.fate {
    :caught => :arrived(end)
    :out_to_sea => :lost(end.tide)
    :adrift => :battery_flat
  }
}
